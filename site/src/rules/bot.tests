import ./event { Event }
import ./side { Both }

// A player touches no key, or steers as a bot does but never sits, or is a whole bot.
type Player = idle | steering(Skill) | computer(Skill)

fn Player.bot(self, side: Side, seed: Int) -> Bot? {
  match self {
    :idle => none
    :steering(skill) | :computer(skill) => Bot(side, skill, seed)
  }
}

data Outcome { winner: Side, seconds: F64, events: List<Event> }

// Plays a whole race, with `player` on `side`.
fn outcome(side: Side, player: Player, rival: Player, seed: Int, venue: Venue = :home) -> Outcome {
  var players = Both { pink: rival, blue: rival }
  players.of(side) = player
  var bots = Both { pink: players.pink.bot(:pink, seed), blue: players.blue.bot(:blue, seed) }
  var game = Race(seed, venue: venue), events = List<Event>()
  loop {
    var orders = Both { pink: Order {}, blue: Order {} }
    for either in Side.all {
      if edit bots.of(either) is some(bot) { orders.of(either) = bot.decide(game) }
      if players.of(either) is :steering(_) { orders.of(either).wants_to_sit = false }
    }

    events.append(game.advance(orders, :pink))
    if game.lunch is some(won) {
      return Outcome { winner: won.winner, seconds: won.time, events }
    }
  }
}

fn wins(side: Side, player: Player, rival: Player, races: Size = 200) -> Int {
  outcomes = List.filled_by(races, seed => outcome(side, player, rival, seed))
  for ended in outcomes { expect 15.0 < ended.seconds < 120.0 }
  outcomes.count(ended => ended.winner == side)
}

test "a bot that both sits and shuffles beats an idle crab" {
  expect wins(:blue, :computer(:sharp), :idle, races: 12) >= 10
}

test "a sharp bot beats a dozy one more often than not" {
  set_time_limit(5m)
  expect wins(each(Side.all), :computer(:sharp), :computer(:dozy)) > 100
}

test "at Home, each skill beats the one below it in at least 115 races of 200" {
  set_time_limit(5m)
  (better, worse) = each((Skill.sharp, Skill.fair), (Skill.fair, Skill.dozy))
  expect wins(each(Side.all), :computer(better), :computer(worse)) >= 115
}

test "sharp steering alone beats an idle crab in at least 140 races of 200" {
  set_time_limit(5m)
  expect wins(each(Side.all), :steering(:sharp), :idle) >= 140
}

test "fair steering alone beats an idle crab in at least 120 races of 200" {
  set_time_limit(5m)
  expect wins(each(Side.all), :steering(:fair), :idle) >= 120
}

test "a sharp bot beats its own steering without the sitting in at least 110 races of 200" {
  set_time_limit(5m)
  expect wins(each(Side.all), :computer(:sharp), :steering(:sharp)) >= 110
}

test "races between sharp bots are full of slapstick, and take 35 to 70 seconds on average" {
  set_time_limit(5m)
  races = List.filled_by(200, seed => outcome(:pink, :computer(:sharp), :computer(:sharp), seed))
  expect races.count(ended => ended.events.any(event => event is :snapped(_, _))) >= 180
  expect races.count(ended => ended.events.any(event => event is :clobbered(_, _))) >= 100
  expect 35.0 <= races.sum(ended => ended.seconds) / 200.0 <= 70.0
}

// These are the figures from before there were other springs.
test "two sharp bots have the races at Home that they always had" {
  set_time_limit(5m)
  races = List.filled_by(200, seed => outcome(:pink, :computer(:sharp), :computer(:sharp), seed))
  expect races.count(ended => ended.winner == :pink) == 107
  expect races.count(ended => ended.events.any(event => event is :snapped(_, _))) == 200
  expect races.count(ended => ended.events.any(event => event is :clobbered(_, _))) == 134
  expect races.sum(ended => ended.seconds).is_near(7743.542, 0.001)
}

test "two idle crabs finish within three minutes" {
  set_time_limit(5m)
  for seed in 0..200 { expect outcome(:pink, :idle, :idle, seed).seconds <= 180.0 }
}

const new_venues = [Venue.narrows, :ruins, :hiccup]

fn races_at(venue: Venue, side: Side, player: Player, rival: Player) -> List<Outcome> {
  List.filled_by(200, seed => outcome(side, player, rival, seed, venue: venue))
}

test "at each new spring, sharp steering alone beats an idle crab in at least 130 races of 200" {
  set_time_limit(10m)
  (venue, side) = (each(new_venues), each(Side.all))
  expect races_at(venue, side, :steering(:sharp), :idle).count(ended => ended.winner == side) >= 130
}

test "at each new spring, a sharp bot beats its own steering in at least 110 races of 200" {
  set_time_limit(10m)
  (venue, side) = (each(new_venues), each(Side.all))
  races = races_at(venue, side, :computer(:sharp), :steering(:sharp))
  expect races.count(ended => ended.winner == side) >= 110
}

test "at each new spring, sharp bots keep up the slapstick, for 25 to 75 seconds on average" {
  set_time_limit(10m)
  races = races_at(each(new_venues), :pink, :computer(:sharp), :computer(:sharp))
  expect races.count(ended => ended.events.any(event => event is :snapped(_, _))) >= 180
  expect races.count(ended => ended.events.any(event => event is :clobbered(_, _))) >= 100
  expect 25.0 <= races.sum(ended => ended.seconds) / 200.0 <= 75.0
}

test "at each new spring, two idle crabs finish within three minutes, and neither is favored" {
  set_time_limit(10m)
  races = races_at(each(new_venues), :pink, :idle, :idle)
  expect races.all(ended => ended.seconds <= 180.0)
  expect 80 <= races.count(ended => ended.winner == :pink) <= 120
}

// How high a crab gets before its first fall, if nobody sits and its rival is idle.
fn first_climb(side: Side, seed: Int, is_balancing: Bool, skill: Skill = :sharp) -> F64 {
  var game = Race(seed), bot = Bot(side, skill, seed), highest = 0.0
  var orders = Both { pink: Order {}, blue: Order {} }
  while game.lunch is none and game.climbers.of(side).crab.is_riding() {
    if is_balancing { orders.of(side).shuffle = bot.decide(game).shuffle }
    _ = game.advance(orders, :pink)
    highest = max(highest, game.climbers.of(side).height())
  }

  highest
}

test "balancing alone gets a crab higher before its first fall, by half as much again" (
  side: Side,
) {
  idle = List.filled_by(12, seed => first_climb(side, seed, false))
  balanced = List.filled_by(12, seed => first_climb(side, seed, true))
  for seed in 0..12 { expect balanced[seed] > idle[seed] }
  expect balanced.sum() > 1.5 * idle.sum()
}

test "each skill climbs higher than the one below it" {
  climbs = [Skill.dozy, :fair, :sharp].map(skill => {
    List.filled_by(36, seed => first_climb(:blue, seed, true, skill: skill)).sum() / 36.0
  })

  expect climbs[0] + 10.0 < climbs[1] and climbs[1] + 10.0 < climbs[2]
}
