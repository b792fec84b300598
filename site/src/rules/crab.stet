// A crab rides the top of its chimney, except for the moments after it has been thrown off.
import ./chimney { Joint }
import ./ticks
import ./vector { Vector }

// The longest that a crab is ever off its chimney.
pub const longest_flight: Int = 2 * ticks.per_second

// After a crab is back, nothing can throw it off for this long.
pub const grace: Int = ticks.per_second / 2

// A crab that stands up can't sit again for this long, so that giving way has a price.
const stretch: Int = ticks.per_second * 3 / 5

// How far a crab shuffles from the hole, and how many times that it covers in a second.
const reach = 27.0
const shuffles_per_second = 6.0

// If a chimney falls while its crab is in flight, the crab changes course at this much a second,
// or faster if that's what it takes to come down before its grace is over.
const homing_speed = 1100.0

pub table Shuffle | direction: F64 {
  left            | -1.0
  still           | 0.0
  right           | 1.0
}

// What a player is asking their crab to do.
pub data Order { shuffle: Shuffle = :still, wants_to_sit: Bool = false }

pub table Pratfall | length: Int {
  tumble           | ticks.per_second * 8 / 5
  clobbered        | ticks.per_second * 7 / 5
  cork             | longest_flight
}

pub type Crab {
  // Where the crab stands, from -1 at the left of the hole to 1 at the right.
  pub readonly offset: F64 = 0.0,
  // The ticks until the crab can be thrown again. It spends all but the last `grace` in flight.
  pub readonly recovery: Int = 0,
  // Its latest flight: what kind it was, where it began, and where it's headed.
  pub readonly pratfall: Pratfall = :tumble,
  pub readonly takeoff: Vector = Vector {},
  pub readonly landing: Vector = Vector {},
  // Whether it has jumped for the basket, and so left its chimney for good.
  pub readonly has_left: Bool = false,
  pub readonly ticks_until_seat: Int = 0,
}
  claim 0 <= @recovery <= longest_flight + grace
  claim 0 <= @ticks_until_seat <= stretch

pub fn Crab.new() -> Crab { Crab {} }

pub fn Crab.is_riding(self) -> Bool { @recovery <= grace }

pub fn Crab.can_sit(self) -> Bool { @is_riding() and @ticks_until_seat == 0 }

// A crab that has just got back clings so hard that its chimney holds too.
pub fn Crab.is_clinging(self) -> Bool { 0 < @recovery <= grace and not @has_left }

// How far through its flight the crab is, from 0 to 1.
pub fn Crab.flight_progress(self) -> F64 { 1.0 - F64(@recovery - grace) / F64(@pratfall.length) }

// Where the crab's feet are while it rides a chimney with this top.
pub fn Crab.perch(self, top: Joint) -> Vector {
  top.at + Vector(@offset * reach, 0.0).turned(top.tilt)
}

pub fn Crab.leave(edit self) { @has_left = true }

// Returns false for a crab that has left, or that hasn't got over its last fall, which a second
// blow doesn't prolong.
pub fn Crab.throw(edit self, pratfall: Pratfall, top: Joint) -> Bool {
  claim result == (old @recovery == 0 and not old @has_left)
  claim @has_left == old @has_left
  claim if result { not @is_riding() } else { @recovery == old @recovery }

  if @recovery > 0 or @has_left { return false }
  self = Crab { pratfall, recovery: pratfall.length + grace, takeoff: @perch(top), landing: top.at }
  true
}

pub fn Crab.advance(edit self, shuffle: Shuffle, is_seated: Bool, top: Joint) {
  claim @recovery == max(0, old @recovery - 1)

  // A crab that gets up stretches for 0.6 seconds.
  claim if is_seated {
    10 * @ticks_until_seat == 6 * ticks.per_second
  } else {
    @ticks_until_seat == max(0, old @ticks_until_seat - 1)
  }

  stride = shuffles_per_second * ticks.seconds
  if is_seated {
    @offset -= @offset.clamp(-2.0 * stride, 2.0 * stride)
  } else if @is_riding() {
    // A crab that's left alone drifts back to the middle, so a tap is a nudge.
    pace = if shuffle == :still { stride / 3.0 } else { stride }
    @offset += (shuffle.direction - @offset).clamp(-pace, pace)
  }

  @ticks_until_seat = if is_seated { stretch } else { max(0, @ticks_until_seat - 1) }
  hurry = if @recovery > 0 { (top.at - @landing).length() / F64(@recovery) } else { 0.0 }
  @landing = @landing.step_toward(top.at, max(homing_speed * ticks.seconds, hurry))
  @recovery = max(0, @recovery - 1)
}

// A crab can't balance while it sits or flies: it does just what it would with no key held.
pub proof fn shuffling_needs_feet(crab: Crab, shuffle: Shuffle, is_seated: Bool, top: Joint) {
  require is_seated or not crab.is_riding()
  claim identical(advanced(crab, shuffle, is_seated, top), advanced(crab, :still, is_seated, top))
}

// A claim can't edit a crab, so it compares copies.
fn advanced(take crab: Crab, shuffle: Shuffle, is_seated: Bool, top: Joint) -> Crab {
  crab.advance(shuffle, is_seated, top)
  crab
}

// An accident either leaves a crab's recovery alone, or throws a crab that had fully recovered.
pub spec fn Crab.is_same_or_just_thrown(self, earlier: Crab) -> Bool {
  @has_left == earlier.has_left
    and (@recovery == earlier.recovery
      or (earlier.recovery == 0 and not @has_left and not @is_riding()))
}
