// The springs that a race can be run at. In the code each is a venue, and `Spring` is its plumbing.
import ./side { Side }

// `vent_offset` is how far each vent is from the middle. From `lunch_height`, a crab can jump into
// the basket.
pub table Venue | title: Str    | vent_offset: Int | lunch_height: F64 {
  home          | "Home"        | 130              | 470.0
  narrows       | "The Narrows" | 100              | 470.0
}

pub fn Venue.vent_x(self, side: Side) -> Int {
  if side == :pink { -@vent_offset } else { @vent_offset }
}
