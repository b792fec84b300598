import ./event { Event }
import ./side { Both }

// A player touches no key, or steers as a bot does but never sits, or is a whole bot.
type Player = idle | steering(Skill) | computer(Skill)

fn Player.bot(self, side: Side, seed: Int) -> Bot? {
  match self {
    :idle => none
    :steering(skill) | :computer(skill) => Bot(side, skill, seed)
  }
}

data Outcome { winner: Side, seconds: F64, events: List<Event> }

// Plays a whole race, with `player` on `side`.
fn outcome(venue: Venue, side: Side, player: Player, rival: Player, seed: Int) -> Outcome {
  var players = Both { pink: rival, blue: rival }
  players.of(side) = player
  var bots = Both { pink: players.pink.bot(:pink, seed), blue: players.blue.bot(:blue, seed) }
  var race = Race(seed, venue: venue), events = List<Event>()
  loop {
    var orders = Both { pink: Order {}, blue: Order {} }
    for either in Side.all {
      if edit bots.of(either) is some(bot) { orders.of(either) = bot.decide(race) }
      if players.of(either) is :steering(_) { orders.of(either).wants_to_sit = false }
    }

    events.append(race.advance(orders, :pink))
    if race.lunch is some(won) {
      return Outcome { winner: won.winner, seconds: won.time, events }
    }
  }
}

// Plays a race for each seed, from 0 up.
fn races_at(
  venue: Venue,
  side: Side,
  player: Player,
  rival: Player,
  count: Size = 200,
) -> List<Outcome> {
  List.filled_by(count, seed => outcome(venue, side, player, rival, seed))
}

// How many races `player` wins. At Home, none of them may be over in a flash or drag on.
fn wins(venue: Venue, side: Side, player: Player, rival: Player, count: Size = 200) -> Int {
  races = races_at(venue, side, player, rival, count: count)
  if venue == :home { expect races.all(ended => 15.0 < ended.seconds < 120.0) }
  races.count(ended => ended.winner == side)
}

test "a bot that both sits and shuffles beats an idle crab" {
  expect wins(:home, :blue, :computer(:sharp), :idle, count: 12) >= 10
}

test "a sharp bot beats a dozy one more often than not" {
  set_time_limit(5m)
  expect wins(:home, each(Side.all), :computer(:sharp), :computer(:dozy)) > 100
}

test "at Home, each skill beats the one below it in at least 115 races of 200" {
  set_time_limit(5m)
  (better, worse) = each((Skill.sharp, Skill.fair), (Skill.fair, Skill.dozy))
  expect wins(:home, each(Side.all), :computer(better), :computer(worse)) >= 115
}

test "sharp steering alone beats an idle crab in 140 races of 200 at Home, and 130 elsewhere" {
  set_time_limit(10m)
  venue = each(Venue.all)
  least_wins = if venue == :home { 140 } else { 130 }
  expect wins(venue, each(Side.all), :steering(:sharp), :idle) >= least_wins
}

test "fair steering alone beats an idle crab in at least 120 races of 200" {
  set_time_limit(5m)
  expect wins(:home, each(Side.all), :steering(:fair), :idle) >= 120
}

test "a sharp bot beats its own steering without the sitting in at least 110 races of 200" {
  set_time_limit(10m)
  expect wins(each(Venue.all), each(Side.all), :computer(:sharp), :steering(:sharp)) >= 110
}

// Of 200 races, how many pink won, had a collapse or had a clobbering, and how long they all took.
data Tally { pink_wins: Int, collapses: Int, clobberings: Int, seconds: F64 }

// Any change to how a seed's race goes will show here.
table usual_tally(venue: Venue) -> Tally {
  :home    => Tally { pink_wins: 107, collapses: 200, clobberings: 134, seconds: 7743.542 }
  :narrows => Tally { pink_wins: 103, collapses: 200, clobberings: 180, seconds: 7483.683 }
  :ruins   => Tally { pink_wins: 97, collapses: 200, clobberings: 192, seconds: 13622.950 }
  :hiccup  => Tally { pink_wins: 100, collapses: 200, clobberings: 146, seconds: 7901.108 }
}

test "two sharp bots have their usual races, which are full of slapstick and take about a minute" {
  set_time_limit(10m)
  venue = each(Venue.all)
  races = races_at(venue, :pink, :computer(:sharp), :computer(:sharp))
  tally = Tally {
    pink_wins: races.count(ended => ended.winner == :pink),
    collapses: races.count(ended => ended.events.any(event => event is :snapped(_, _))),
    clobberings: races.count(ended => ended.events.any(event => event is :clobbered(_, _))),
    seconds: races.sum(ended => ended.seconds),
  }

  // These bars have to hold even if the game is tuned again, and the usual tallies change.
  (shortest_mean, longest_mean) = if venue == :home { (35.0, 70.0) } else { (25.0, 75.0) }
  expect tally.collapses >= 180 and tally.clobberings >= 100
  expect shortest_mean <= tally.seconds / 200.0 <= longest_mean

  usual = usual_tally(venue)
  expect tally.seconds.is_near(usual.seconds, 0.001)
  expect Tally { ..tally, seconds: usual.seconds } == usual
}

test "two idle crabs finish within three minutes, and neither is favored" {
  set_time_limit(10m)
  races = races_at(each(Venue.all), :pink, :idle, :idle)
  expect races.all(ended => ended.seconds <= 180.0)
  expect 80 <= races.count(ended => ended.winner == :pink) <= 120
}

// How high a crab gets before its first fall, if nobody sits and its rival is idle.
fn first_climb(side: Side, seed: Int, is_balancing: Bool, skill: Skill = :sharp) -> F64 {
  var race = Race(seed), bot = Bot(side, skill, seed), highest = 0.0
  var orders = Both { pink: Order {}, blue: Order {} }
  while race.lunch is none and race.climbers.of(side).crab.is_riding() {
    if is_balancing { orders.of(side).shuffle = bot.decide(race).shuffle }
    _ = race.advance(orders, :pink)
    highest = max(highest, race.climbers.of(side).height())
  }

  highest
}

test "balancing alone gets a crab higher before its first fall, by half as much again" (
  side: Side,
) {
  idle = List.filled_by(12, seed => first_climb(side, seed, false))
  balanced = List.filled_by(12, seed => first_climb(side, seed, true))
  for seed in 0..12 { expect balanced[seed] > idle[seed] }
  expect balanced.sum() > 1.5 * idle.sum()
}

test "each skill climbs higher than the one below it" {
  climbs = [Skill.dozy, :fair, :sharp].map(skill => {
    List.filled_by(36, seed => first_climb(:blue, seed, true, skill: skill)).sum() / 36.0
  })

  expect climbs[0] + 10.0 < climbs[1] and climbs[1] + 10.0 < climbs[2]
}
