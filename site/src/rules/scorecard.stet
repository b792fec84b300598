// A match: the races so far, who has won it, and where the next race may be.
import ./side { Side }
import ./venue { Venue }

const lunches_to_win = 3

pub data Finish { venue: Venue, winner: Side }

pub type Scorecard {
  pub readonly finishes: List<Finish> = [],
  // The spring of the race that's being run, if there is one.
  pub readonly underway: Venue? = :home,
}
  // Nobody gets past three lunches, and only one crab gets that far.
  claim @lunches(:pink) <= 3 and @lunches(:blue) <= 3
  claim @lunches(:pink) < 3 or @lunches(:blue) < 3
  // No race follows the one that gave a crab its third.
  claim every side: Side {
    if @lunches(side) == 3 { @underway is none and @finishes.last()?.winner == side }
  }
  // The first race is at Home, and no spring is raced twice running.
  claim if @finishes.is_empty() { @underway == Venue.home } else { @finishes[0].venue == :home }
  claim if @finishes.last() is some(latest) { @underway != latest.venue }
  claim every i in 1..@finishes.size { @finishes[i].venue != @finishes[i - 1].venue }

pub fn Scorecard.new() -> Scorecard {
  claim result.finishes.is_empty()

  Scorecard {}
}

pub fn Scorecard.lunches(self, side: Side) -> Int {
  @finishes.count(finish => finish.winner == side)
}

pub fn Scorecard.champion(self) -> Side? {
  claim every side: Side { (result == side) == (@lunches(side) == 3) }

  Side.all.first_where(side => @lunches(side) >= lunches_to_win)
}

// Ends the race that's underway.
pub fn Scorecard.record(edit self, winner: Side) {
  proved require @underway is not none
  claim old @underway is some(venue) and @finishes == old @finishes + [Finish { venue, winner }]
  claim @underway is none
  claim @lunches(winner) == old @lunches(winner) + 1
  claim @lunches(winner.rival()) == old @lunches(winner.rival())

  venue = @underway else panic("no race is underway")
  @finishes.push(Finish { venue, winner })
  @underway = none
}

// Where the next race can begin now.
pub fn Scorecard.offers(self) -> List<Venue> {
  spec is_undecided = @lunches(:pink) < 3 and @lunches(:blue) < 3
  claim every venue: Venue {
    result.has(venue) == (@underway is none and is_undecided and @finishes.last()?.venue != venue)
  }

  if @underway is not none or @champion() is not none { return [] }
  Venue.all.filter(venue => @finishes.last()?.venue != venue)
}

// Returns false, and begins nothing, unless that spring is on offer.
pub fn Scorecard.begin(edit self, venue: Venue) -> Bool {
  claim result == old @offers().has(venue)
  claim @finishes == old @finishes
  claim @underway == if result { some(venue) } else { old @underway }

  if not @offers().has(venue) { return false }
  @underway = venue
  true
}

// Where the race that's underway can be restarted: its own spring, and then any other that it could
// have begun at.
pub fn Scorecard.restart_offers(self) -> List<Venue> {
  claim result.first() == @underway
  claim every venue: Venue {
    result.has(venue)
      == (@underway is not none
        and if @finishes.last() is some(latest) { venue != latest.venue } else { venue == :home })
  }

  present = @underway else return []
  latest = @finishes.last() else return [present]
  [present] + Venue.all.filter(venue => venue != present and venue != latest.venue)
}

// Drops the race that's underway for one at this spring. Returns false, and drops nothing, unless
// that spring is on offer.
pub fn Scorecard.restart(edit self, venue: Venue) -> Bool {
  claim result == old @restart_offers().has(venue)
  claim @finishes == old @finishes
  claim @underway == if result { some(venue) } else { old @underway }

  if not @restart_offers().has(venue) { return false }
  @underway = venue
  true
}
