// One race to the sandwich. The claims on `Race.advance` are the rules of the game. Here and
// in all of rules/, a length is in centimeters.
import math { tau }
import random { Rng }
import ./climber { Climber }
import ./crab { Order, grace }
import ./current { Current }
import ./debris { Debris }
import ./event { Event }
import ./seabed { Rubble, Seabed }
import ./side { Both, Side }
import ./spring { Spring, burst_pressure, supply }
import ./ticks
import ./vector { Vector }
import ./venue { Tide, Venue }

// Who got the sandwich, when, where they jumped from, and how high both chimneys were then.
pub data Lunch { winner: Side, time: F64, takeoff: Vector, heights: Both<F64> }

pub type Race {
  pub readonly venue: Venue,
  pub readonly spring: Spring = Spring(),
  pub readonly seabed: Seabed,
  pub readonly debris: Debris = Debris {},
  pub readonly climbers: Both<Climber>,
  pub readonly lunch: Lunch? = none,
  // The race's clock, in seconds and in ticks. Surges go by the ticks, which never drift.
  pub readonly time: F64 = 0.0,
  tick: Size = 0,
  weather: Current,
  rng: Rng,
}
  // The chimneys and their footings are on this spring's vents.
  claim @seabed.venue == @venue
  claim every side: Side { @climbers.of(side).chimney.vent_x == @venue.vent_x(side) }
  // Only a crab that's on its chimney can be plugging it.
  claim every side: Side {
    if @spring.seats.has(side) { @climbers.of(side).crab.is_riding() }
  }
  // Only the winner leaves its chimney.
  claim every side: Side { @climbers.of(side).crab.has_left == (@lunch?.winner == side) }
  // A crab's grace runs out as the pressure builds, so it can't save the crab from being fired,
  // even in a surge.
  claim every side: Side {
    if @spring.seats is :both(_) {
      2 * supply * @climbers.of(side).crab.recovery <= max(0, 2 * supply * grace - @spring.pressure)
    }
  }

pub fn Race.new(seed: Int, venue: Venue = :home) -> Race {
  claim result.venue == venue and result.lunch is none and result.tick == 0

  // Neither crab starts with an advantage.
  claim result.seabed.footings.pink == result.seabed.footings.blue
  claim identical(result.climbers.pink.chimney.rings, result.climbers.blue.chimney.rings)
  claim identical(result.climbers.pink.crab, result.climbers.blue.crab)
  claim result.spring.seats == :empty and result.spring.pressure == 0

  var rng = random.new(seed)
  weather = Current { phase: rng.float() * tau }
  climbers = Both { pink: Climber(:pink, venue), blue: Climber(:blue, venue) }
  Race { venue, seabed: Seabed(venue), climbers, weather, rng }
}

pub fn Race.current(self) -> F64 { @weather.strength(@time) }

pub fn Race.tide(self) -> Tide { @venue.tide(@tick) }

// This is 0 until the race is won.
pub fn Race.seconds_since_lunch(self) -> F64 { @time - (@lunch?.time else @time) }

// This follows the chimney until the race is won, and then stays, though the chimney may fall.
pub fn Race.official_height(self, side: Side) -> F64 {
  if @lunch is some(won) { won.heights.of(side) } else { @climbers.of(side).height() }
}

fn Race.recovery(self, side: Side) -> Int { @climbers.of(side).crab.recovery }

spec fn Race.is_riding(self, side: Side) -> Bool { @climbers.of(side).crab.is_riding() }

spec fn Race.has_stretched(self, side: Side) -> Bool {
  @climbers.of(side).crab.ticks_until_seat == 0
}

// To sit down afresh, a crab has to have stretched, and the stored water has to have gone.
spec fn Race.may_be_seated(self, side: Side) -> Bool {
  @spring.seats.has(side) or (@is_riding(side) and @has_stretched(side) and @spring.pressure == 0)
}

// The claims keep their own copy of `can_reach_lunch`, so that a slip there can't change them too.
spec fn Race.is_at_the_line(self, side: Side) -> Bool {
  @is_riding(side) and @climbers.of(side).height() >= @venue.lunch_height
}

// Plays one tick. If both crabs sit down during it, `quicker` says whose key was pressed first.
pub fn Race.advance(edit self, orders: Both<Order>, quicker: Side) -> List<Event> {
  // Times are claimed by the race's clock, so that changing a constant can't change a rule.
  spec half_second = ticks.per_second / 2
  claim identical(@time, old @time + 0.5 / F64(half_second)) and @tick == old @tick + 1
  claim @venue == old @venue

  // The Hiccup gives twice the water in the last two seconds of every ten.
  spec is_surge =
    (old @venue) == :hiccup and ((old @tick) + 1) % (20 * half_second) >= 16 * half_second
  spec water = if is_surge { 2 * supply } else { supply }

  // Flow that's denied to one vent reaches the other, or builds as pressure.
  claim @spring.flow.pink + @spring.flow.blue + @spring.pressure == old @spring.pressure + water

  // A vent that's sat on gets nothing, and then an open one gets at least the whole spring.
  claim every side: Side {
    if @spring.seats.has(side) { @spring.flow.of(side) == 0 }
  }

  claim if @spring.seats is :one(sitter) and @spring.pressure < burst_pressure {
    @spring.flow.of(sitter.rival()) >= water
  }

  // Open vents share alike, and pressure drains as soon as it has a way out.
  claim if @spring.seats == :empty { @spring.flow.pink == @spring.flow.blue }
  claim if @spring.seats is not :both(_) and @spring.pressure < burst_pressure {
    @spring.pressure == 0 or @spring.pressure < old @spring.pressure
  }

  // Until lunch, a crab that's on its chimney and may be seated sits just when its player asks.
  claim every side: Side {
    @spring.seats.has(side)
      == (orders.of(side).wants_to_sit
        and @is_riding(side)
        and old @lunch is none
        and old @may_be_seated(side))
  }

  // A chimney that's sat on doesn't grow.
  claim every side: Side {
    if @spring.seats.has(side) {
      @climbers.of(side).chimney.is_as_long_as(old @climbers.of(side).chimney)
    }
  }

  // "Whoever sat first" is the crab that was already seated, or else the quicker one, and stays the
  // same for as long as both sit.
  claim if @spring.seats is :both(first) { first == (old @spring.seats.earliest() else quicker) }

  // Every standoff begins with a flat seabed, which holds a second and a half of the usual supply.
  claim if @spring.seats is :both(_) and old @spring.seats is not :both(_) {
    old @spring.pressure == 0 and burst_pressure == 3 * half_second * supply
  }

  // When the seabed is full or over, whoever sat first is fired off, and the other keeps their
  // seat.
  claim if @spring.pressure >= burst_pressure {
    old @spring.seats is :both(first)
      and not @climbers.of(first).crab.is_riding()
      and @climbers.of(first).crab.pratfall == :cork
      and @spring.seats == :one(first.rival())
  }

  // Rubble stays where it lands.
  claim @seabed.builds_on(old @seabed)

  // Whatever else happens, each tick brings a thrown crab a tick nearer to the end of its recovery.
  claim every side: Side {
    if old @recovery(side) > 0 { @recovery(side) == old @recovery(side) - 1 }
  }

  // A recovery is at most two seconds of flight, and then half a second on the chimney.
  claim every side: Side {
    @recovery(side) <= 5 * half_second and @is_riding(side) == (@recovery(side) <= half_second)
  }

  // The sandwich goes to a crab as soon as one can reach it, and is only won once.
  claim if old @lunch is none and @lunch is some(won) { @is_at_the_line(won.winner) }
  claim every side: Side {
    if @is_at_the_line(side) { @lunch is not none }
  }

  claim if old @lunch is not none { identical(@lunch, old @lunch) }

  // The official heights are the chimneys' own, up to the winning tick, and never change after it.
  claim every side: Side {
    if old @lunch is none {
      identical(@official_height(side), @climbers.of(side).height())
    } else {
      identical(@official_height(side), old @official_height(side))
    }
  }

  // The winner has jumped for the basket, where nothing can throw it.
  claim if old @lunch is some(won) { @recovery(won.winner) <= old @recovery(won.winner) }

  // If both get there in the same tick, it goes to the higher, or to pink in a dead heat.
  claim if old @lunch is none and @is_at_the_line(:pink) and @is_at_the_line(:blue) {
    (@lunch?.winner == :blue) == (@climbers.blue.height() > @climbers.pink.height())
  }

  var events = List<Event>()
  @time += ticks.seconds
  @tick += 1
  @suffer(:pink, edit events)
  @suffer(:blue, edit events)
  @change_seats(orders, quicker, edit events)
  @move_crabs_and_water(orders, edit events)
  @build(:pink)
  @build(:blue)
  landed = @debris.fall(@seabed, edit @rng)
  settle_rubble(landed, edit @seabed, edit events)
  @serve_lunch(edit events)
  events
}

// Crabs get up before any sits down, so that two who trade places have no standoff.
fn Race.change_seats(edit self, orders: Both<Order>, quicker: Side, edit events: List<Event>) {
  claim @spring.pressure == old @spring.pressure
  claim every side: Side {
    @spring.seats.has(side) == (@is_told_to_sit(orders.of(side)) and old @may_be_seated(side))
  }

  claim if @spring.seats is :both(first) { first == (old @spring.seats.earliest() else quicker) }

  if not @is_told_to_sit(orders.pink) { @spring.stand(:pink) }
  if not @is_told_to_sit(orders.blue) { @spring.stand(:blue) }
  if @is_told_to_sit(orders.of(quicker)) { @take_seat(quicker, edit events) }
  if @is_told_to_sit(orders.of(quicker.rival())) { @take_seat(quicker.rival(), edit events) }
}

fn Race.is_told_to_sit(self, order: Order) -> Bool { order.wants_to_sit and @lunch is none }

fn Race.take_seat(edit self, side: Side, edit events: List<Event>) {
  if @spring.seats.has(side) or not @climbers.of(side).crab.can_sit() { return }
  @spring.sit(side)
  if @spring.seats.has(side) { events.push(:sat(side)) }
  if @spring.seats is :both(first) { events.push(:standoff(first)) }
}

fn Race.move_crabs_and_water(edit self, orders: Both<Order>, edit events: List<Event>) {
  proved require @lunch is none or @spring.seats == :empty
  claim if old @spring.seats is :both(first) and @spring.pressure >= burst_pressure {
    not @climbers.of(first).crab.is_riding() and @climbers.of(first).crab.pratfall == :cork
  }

  claim every side: Side {
    if old @recovery(side) > 0 { @recovery(side) == old @recovery(side) - 1 }
  }

  claim every side: Side {
    @spring.seats.has(side) == (old @spring.seats.has(side) and @is_riding(side))
  }

  @climbers.pink.shuffle(orders.pink, @spring.seats.has(:pink))
  @climbers.blue.shuffle(orders.blue, @spring.seats.has(:blue))
  fired = @spring.run(@tide().inflow()) else return
  top = @climbers.of(fired).chimney.top()
  _ = @climbers.of(fired).crab.throw(:cork, top)
  events.push(:corked(fired, top.at))
}

fn Race.build(edit self, side: Side) {
  claim identical(@climbers.pink.crab, old @climbers.pink.crab)
  claim identical(@climbers.blue.crab, old @climbers.blue.crab)
  claim every either: Side {
    if @spring.flow.of(either) == 0 {
      @climbers.of(either).chimney.is_as_long_as(old @climbers.of(either).chimney)
    }
  }

  (flow, current) = (@spring.flow.of(side), @current())
  edit climber = @climbers.of(side)
  if @lunch is none { climber.chimney.feed(flow, @rng.float() * 2.0 - 1.0) }
  climber.chimney.cement(@seabed.footing(side))
  climber.chimney.wriggle(flow, @time)
  climber.sway(current)
}

fn settle_rubble(landed: [Rubble], edit seabed: Seabed, edit events: List<Event>) {
  claim seabed.builds_on(old seabed) and seabed.rubble == old seabed.rubble + landed

  for piece in landed {
    seabed.settle(piece)
    events.push(:rock_landed(piece.side, Vector(F64(piece.x), F64(piece.y))))
  }
}

fn Race.suffer(edit self, side: Side, edit events: List<Event>) {
  claim every either: Side {
    if old @recovery(either) > 0 {
      @recovery(either) == old @recovery(either)
    } else {
      @recovery(either) == 0 or @recovery(either) > grace + 1
    }
  }

  claim every either: Side {
    @may_be_seated(either) == (old @may_be_seated(either) and @is_riding(either))
  }

  claim every either: Side {
    if @spring.seats.has(either) and @lunch is none {
      @climbers.of(either).chimney.is_as_long_as(old @climbers.of(either).chimney)
    }
  }

  edit climber = @climbers.of(side)
  climber.bear_strain(edit @debris, edit @rng, edit events)
  climber.take_blows(edit @debris, edit @rng, edit events)
  if not climber.crab.is_riding() { @spring.stand(side) }
}

// A crab that flies past the basket is going too fast to grab anything.
fn Race.can_reach_lunch(self, side: Side) -> Bool {
  @climbers.of(side).crab.is_riding() and @climbers.of(side).height() >= @venue.lunch_height
}

fn Race.first_to_lunch(self) -> Side? {
  claim if result is some(side) {
    @is_at_the_line(side)
  } else {
    not @is_at_the_line(:pink) and not @is_at_the_line(:blue)
  }

  claim if @is_at_the_line(:pink) and @is_at_the_line(:blue) {
    (result == :blue) == (@climbers.blue.height() > @climbers.pink.height())
  }

  Side.all.filter(side => @can_reach_lunch(side)).max_by(side => @climbers.of(side).height())
}

fn Race.serve_lunch(edit self, edit events: List<Event>) {
  if @lunch is not none { return }
  winner = @first_to_lunch() else return
  climber = @climbers.of(winner)
  takeoff = climber.crab.perch(climber.chimney.top())
  heights = Both { pink: @climbers.pink.height(), blue: @climbers.blue.height() }
  @lunch = Lunch { winner, time: @time, takeoff, heights }
  @climbers.of(winner).crab.leave()
  events.push(:won(winner))
}
