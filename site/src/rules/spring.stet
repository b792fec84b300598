// The plumbing: one hot spring, two vents, and whoever is sitting on them. Water is counted in
// whole units, so that none can be lost to rounding.
import ./side { Both, Side }
import ./ticks

// What the spring gives in each tick, and twice that in a surge.
pub const supply = 2
pub type Inflow = Int where it == supply or it == 2 * supply

// A vent gets a blast when it has the whole of the usual supply to itself, or more.
pub fn is_blast(flow: Int) -> Bool { flow >= supply }

// The seabed holds a second and a half of the usual supply before it fires a crab.
pub const burst_pressure: Int = supply * ticks.per_second * 3 / 2

// The most stored water that can escape in a tick.
const relief = 6

pub type Seats = empty | one(Side) | both(first: Side)

pub fn Seats.has(self, side: Side) -> Bool {
  match self {
    :empty => false
    :one(sitter) => sitter == side
    :both(_) => true
  }
}

// The crab that has been seated for longest.
pub spec fn Seats.earliest(self) -> Side? {
  match self {
    :empty => none
    :one(side) | :both(side) => side
  }
}

pub type Spring {
  pub readonly seats: Seats,
  pub readonly pressure: Int,
  // What came out of each vent in the latest tick.
  pub readonly flow: Both<Int>,
}
  // A surge can overfill the seabed in the tick that fires a crab.
  claim 0 <= @pressure <= burst_pressure + supply and @pressure % 2 == 0
  claim if @seats is :both(_) { @pressure < burst_pressure }
  claim @flow.pink >= 0 and @flow.blue >= 0

pub fn Spring.new() -> Spring {
  Spring { seats: :empty, pressure: 0, flow: Both { pink: supply / 2, blue: supply / 2 } }
}

// Nobody can sit on a vent that's blowing off pressure. Otherwise the first sitter could bob up
// and down at the last moment, and have the other one fired.
pub fn Spring.sit(edit self, side: Side) {
  claim @pressure == old @pressure
  claim @seats.has(side) == (old @seats.has(side) or @pressure == 0)
  claim @seats.has(side.rival()) == old @seats.has(side.rival())
  claim if old @seats.has(side) { @seats == old @seats }
  claim if not old @seats.has(side) and @seats is :both(first) { first == side.rival() }

  if @seats.has(side) or @pressure > 0 { return }
  @seats = if @seats == :empty { :one(side) } else { :both(side.rival()) }
}

pub fn Spring.stand(edit self, side: Side) {
  claim @pressure == old @pressure and @flow == old @flow
  claim not @seats.has(side)
  claim @seats.has(side.rival()) == old @seats.has(side.rival())

  @seats = if @seats.has(side.rival()) { :one(side.rival()) } else { :empty }
}

// Runs the spring for a tick, and returns the crab that it fired, if any.
pub fn Spring.run(edit self, inflow: Inflow) -> Side? {
  // Every drop comes out of a vent or is stored as pressure.
  claim @flow.pink + @flow.blue + @pressure == old @pressure + inflow
  claim every side: Side { (@flow.of(side) == 0) == old @seats.has(side) }
  claim if old @seats is :one(sitter) { @flow.of(sitter.rival()) >= inflow }
  claim if old @seats == :empty { @flow.pink == @flow.blue }

  // Pressure never lingers once it has a way out.
  claim if old @seats is not :both(_) { @pressure == 0 or @pressure < old @pressure }

  // A full seabed fires whoever sat first, and nothing else unseats anyone.
  claim if old @seats is :both(first) and @pressure >= burst_pressure {
    result == first and @seats == :one(first.rival())
  } else {
    result is none and @seats == old @seats
  }

  outflow = inflow + min(@pressure, relief)
  @flow = match @seats {
    :empty => Both { pink: outflow / 2, blue: outflow / 2 }
    :one(:pink) => Both { pink: 0, blue: outflow }
    :one(:blue) => Both { pink: outflow, blue: 0 }
    :both(_) => Both { pink: 0, blue: 0 }
  }

  @pressure += inflow - @flow.pink - @flow.blue

  :both(first) = @seats else return none
  if @pressure < burst_pressure { return none }
  @seats = :one(first.rival())
  first
}

// How near the seabed is to firing someone, from 0 to 1.
pub fn Spring.fullness(self) -> F64 { min(1.0, F64(@pressure) / F64(burst_pressure)) }
