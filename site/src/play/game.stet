// A match as it's played: who steers each crab, the countdown, the race and the score.
import ../rules/bot { Bot, Skill }
import ../rules/crab { Order }
import ../rules/event { Event }
import ../rules/race { Race }
import ../rules/scorecard { Finish, Scorecard }
import ../rules/side { Both, Side }
import ../rules/ticks
import ../rules/venue { Venue }
import ./controls { Controls }

const ticks_per_count: Int = ticks.per_second * 2 / 3

// In the demo behind the title, the computer plays itself. A lone player is pink.
pub type Mode = demo | solo(opponent: Skill) | duel

pub table is_computer(mode: Mode, side: Side) -> Bool {
  :demo    | _     => true
  :solo(_) | :blue => true
  _        | _     => false
}

pub type Game {
  pub readonly mode: Mode,
  pub readonly race: Race,
  pub readonly scorecard: Scorecard,
  // What each crab was last asked to do.
  pub readonly orders: Both<Order> = Both { pink: Order {}, blue: Order {} },
  // Whose sit key has been down for longer.
  quicker: Side = :pink,
  bots: Both<Bot>,
  ticks_until_start: Int,
  // Time that has passed, but doesn't yet make up a tick.
  spare_seconds: F64 = 0.0,
}
  // The computer plays as the opponent that was chosen, whatever the score.
  claim if @mode is :solo(opponent) { @bots.blue.skill == opponent }
  // The scorecard has this race as underway until it's won, and then as its latest finish.
  claim if @race.lunch is some(won) {
    @scorecard.underway is none
      and @scorecard.finishes.last() == Finish { venue: @race.venue, winner: won.winner }
  } else {
    @scorecard.underway == @race.venue
  }

pub fn Game.new(mode: Mode, seed: Int) -> Game {
  claim result.mode == mode and result.race.venue == :home and result.scorecard.finishes.is_empty()

  lined_up(mode, Scorecard(), :home, seed)
}

// Begins the match's next race, if that spring is on offer.
pub fn Game.race_at(edit self, venue: Venue, seed: Int) {
  claim @mode == old @mode and @scorecard.finishes == old @scorecard.finishes
  claim if old @scorecard.offers().has(venue) {
    @race.venue == venue and @race.lunch is none
  } else {
    identical(self, old self)
  }

  var card = copy @scorecard
  if card.begin(venue) { self = lined_up(@mode, card, venue, seed) }
}

// Drops this race and counts down a new one, if that spring is on offer for a restart.
pub fn Game.restart_at(edit self, venue: Venue, seed: Int) {
  claim @mode == old @mode and @scorecard.finishes == old @scorecard.finishes
  claim if old @scorecard.restart_offers().has(venue) {
    identical(@race, Race(seed, venue: venue)) and (@mode == :demo or @count() == 3)
  } else {
    identical(self, old self)
  }

  // Nobody can take back a win.
  claim if old @race.lunch is not none { identical(self, old self) }

  var card = copy @scorecard
  if card.restart(venue) { self = lined_up(@mode, card, venue, seed) }
}

// Whatever happened in a dropped race, the game is just as if the new spring had been picked in the
// first place. `waiting` is the same match before that pick.
pub proof fn a_restart_leaves_no_mark(waiting: Game, dropped: Game, venue: Venue, seed: Int) {
  require dropped.mode == waiting.mode and dropped.scorecard.finishes == waiting.scorecard.finishes
  require dropped.race.lunch is none and waiting.scorecard.offers().has(venue)
  claim identical(restarted(dropped, venue, seed), picked(waiting, venue, seed))
}

pub proof fn a_restarted_first_race_is_a_new_match(dropped: Game, seed: Int) {
  require dropped.scorecard.finishes.is_empty()
  claim identical(restarted(dropped, :home, seed), Game(dropped.mode, seed))
}

spec fn restarted(game: Game, venue: Venue, seed: Int) -> Game {
  var after = copy game
  after.restart_at(venue, seed)
  after
}

spec fn picked(game: Game, venue: Venue, seed: Int) -> Game {
  var after = copy game
  after.race_at(venue, seed)
  after
}

fn lined_up(mode: Mode, take scorecard: Scorecard, venue: Venue, seed: Int) -> Game {
  proved require scorecard.underway == venue

  skill = if mode is :solo(opponent) { opponent } else { Skill.fair }
  Game {
    mode,
    race: Race(seed, venue: venue),
    scorecard,
    bots: Both { pink: Bot(:pink, skill, seed), blue: Bot(:blue, skill, seed) },
    ticks_until_start: if mode == :demo { 0 } else { 3 * ticks_per_count },
  }
}

// Who picks the next spring: the loser, unless that's the computer.
pub fn Game.picker(self) -> Side? {
  loser = (try @race.lunch).winner.rival()
  if is_computer(@mode, loser) { loser.rival() } else { loser }
}

// Counts down from 3, and is 0 once the race is on.
pub fn Game.count(self) -> Int { @ticks_until_start.ceil_div(ticks_per_count) }

pub fn Game.advance(edit self, seconds: F64, controls: Controls) -> List<Event> {
  claim @mode == old @mode and @race.venue == old @race.venue

  // A race is counted once, as it's won.
  claim if old @race.lunch is none and @race.lunch is some(won) {
    @scorecard.finishes
      == old @scorecard.finishes + [Finish { venue: @race.venue, winner: won.winner }]
  } else {
    @scorecard.finishes == old @scorecard.finishes
  }

  var events = List<Event>()
  @spare_seconds += seconds
  while @spare_seconds >= ticks.seconds {
    @spare_seconds -= ticks.seconds
    for side in Side.all { @take_order(side, controls) }
    @quicker = @first_to_ask(controls)
    if @ticks_until_start > 0 {
      @ticks_until_start -= 1
      continue
    }

    events.append(@race.advance(@orders, @quicker))
    if @race.lunch is some(won) and @scorecard.underway is not none {
      @scorecard.record(won.winner)
    }
  }

  events
}

fn Game.first_to_ask(self, controls: Controls) -> Side {
  if @mode == :duel { return controls.first_to_sit() else Side.pink }
  if @orders.pink.wants_to_sit and @orders.blue.wants_to_sit { return @quicker }

  // The computer's keys come down at the end of a tick, so pink is first if they ask in the same
  // one.
  if @orders.blue.wants_to_sit { :blue } else { :pink }
}

fn Game.take_order(edit self, side: Side, controls: Controls) {
  @orders.of(side) = if is_computer(@mode, side) {
    @bots.of(side).decide(@race)
  } else if @mode is :solo(_) {
    controls.order(Side.all)
  } else {
    controls.order([side])
  }
}
