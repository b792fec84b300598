// A run of races between the same players: who steers each crab, the countdown and the score.
import ../rules/bot { Bot, Skill }
import ../rules/crab { Order }
import ../rules/event { Event }
import ../rules/race { Race }
import ../rules/side { Both, Side }
import ../rules/ticks
import ./controls { Controls }

const ticks_per_count: Int = ticks.per_second * 2 / 3

// In the demo behind the title, the computer plays itself. A lone player is pink.
pub type Mode = demo | solo(opponent: Skill) | duel

pub table is_computer(mode: Mode, side: Side) -> Bool {
  :demo    | _     => true
  :solo(_) | :blue => true
  _        | _     => false
}

pub type Game {
  pub readonly mode: Mode,
  pub readonly race: Race,
  pub readonly lunches: Both<Int>,
  // What each crab was last asked to do.
  pub readonly orders: Both<Order> = Both { pink: Order {}, blue: Order {} },
  // Whose sit key has been down for longer.
  quicker: Side = :pink,
  bots: Both<Bot>,
  ticks_until_start: Int,
  // Time that has passed, but doesn't yet make up a tick.
  spare_seconds: F64 = 0.0,
}
  // The computer plays as the opponent that was chosen, whatever the score.
  claim if @mode is :solo(opponent) { @bots.blue.skill == opponent }

pub fn Game.new(mode: Mode, seed: Int, lunches: Both<Int> = Both { pink: 0, blue: 0 }) -> Game {
  skill = if mode is :solo(opponent) { opponent } else { Skill.fair }
  Game {
    mode,
    race: Race(seed),
    lunches,
    bots: Both { pink: Bot(:pink, skill, seed), blue: Bot(:blue, skill, seed) },
    ticks_until_start: if mode == :demo { 0 } else { 3 * ticks_per_count },
  }
}

// Counts down from 3, and is 0 once the race is on.
pub fn Game.count(self) -> Int { @ticks_until_start.ceil_div(ticks_per_count) }

pub fn Game.advance(edit self, seconds: F64, controls: Controls) -> List<Event> {
  var events = List<Event>()
  @spare_seconds += seconds
  while @spare_seconds >= ticks.seconds {
    @spare_seconds -= ticks.seconds
    for side in Side.all { @take_order(side, controls) }
    @quicker = @first_to_ask(controls)
    if @ticks_until_start > 0 {
      @ticks_until_start -= 1
      continue
    }

    events.append(@race.advance(@orders, @quicker))
  }

  for event in events {
    if event is :won(side) { @lunches.of(side) += 1 }
  }

  events
}

fn Game.first_to_ask(self, controls: Controls) -> Side {
  if @mode == :duel { return controls.first_to_sit() else Side.pink }
  if @orders.pink.wants_to_sit and @orders.blue.wants_to_sit { return @quicker }

  // The computer's keys come down at the end of a tick, so pink is first if they ask in the same
  // one.
  if @orders.blue.wants_to_sit { :blue } else { :pink }
}

fn Game.take_order(edit self, side: Side, controls: Controls) {
  @orders.of(side) = if is_computer(@mode, side) {
    @bots.of(side).decide(@race)
  } else if @mode is :solo(_) {
    controls.order(Side.all)
  } else {
    controls.order([side])
  }
}
