// The springs that a race can be run at. In the code each is a venue, and `Spring` is its plumbing.
import ./side { Side }
import ./spring { Inflow, supply }
import ./ticks

// `vent_offset` is how far each vent is from the middle. From `lunch_height`, a crab can jump into
// the basket. Both are in centimeters.
pub table Venue | title: Str    | vent_offset: Int | lunch_height: F64 {
  home          | "Home"        | 130              | 470.0
  narrows       | "The Narrows" | 100              | 470.0
  ruins         | "The Ruins"   | 130              | 620.0
  hiccup        | "The Hiccup"  | 130              | 470.0
}

pub fn Venue.vent_x(self, side: Side) -> Int {
  if side == :pink { -@vent_offset } else { @vent_offset }
}

// Neither vent is nearer to the basket.
claim every venue: Venue { venue.vent_x(:pink) == -venue.vent_x(:blue) }

// A spring is steady, or in the last second before a surge, or surging.
pub type Tide = steady | gathering | surging

pub fn Venue.tide(self, tick: Int) -> Tide {
  if self != :hiccup { return :steady }
  match (tick / ticks.per_second) % 10 {
    7 => :gathering
    8 | 9 => :surging
    else => :steady
  }
}

pub fn Tide.inflow(self) -> Inflow {
  if self == :surging { 2 * supply } else { supply }
}

// Every surge has a second's warning, and every warning has its surge.
pub proof fn surges_are_announced(venue: Venue, tick: Size) {
  spec now = venue.tide(tick)
  spec in_a_second = venue.tide(tick + ticks.per_second)
  claim (now == :gathering) == (now != :surging and in_a_second == :surging)
}
