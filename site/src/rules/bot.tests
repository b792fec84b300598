import ./side { Both }

// How many races a sharp blue bot wins. With no skill, pink doesn't touch the keys.
fn wins_against(skill: Skill?, races: Int) -> Int {
  var wins = 0
  for seed in 0..races {
    var game = Race(seed)
    var blue = Bot(:blue, :sharp, seed)
    var pink = skill.map(it => Bot(:pink, it, seed))
    while game.lunch is none {
      order = if edit pink is some(bot) { bot.decide(game) } else { Order {} }
      _ = game.advance(Both { pink: order, blue: blue.decide(game) }, :pink)
    }

    expect 15.0 < game.time < 120.0
    if game.lunch?.winner == :blue { wins += 1 }
  }

  wins
}

test "a bot that both sits and shuffles beats an idle crab" { expect wins_against(none, 12) >= 10 }

// It wins about 58 in 100, so it takes many races to tell that from luck.
test "a sharp bot beats a dozy one more often than not" {
  set_time_limit(5m)
  expect wins_against(Skill.dozy, 200) > 100
}

// How high a crab gets before its first fall, if nobody sits and its rival is idle.
fn first_climb(side: Side, seed: Int, is_balancing: Bool, skill: Skill = :sharp) -> F64 {
  var game = Race(seed), bot = Bot(side, skill, seed), highest = 0.0
  var orders = Both { pink: Order {}, blue: Order {} }
  while game.lunch is none and game.climbers.of(side).crab.is_riding() {
    if is_balancing { orders.of(side).shuffle = bot.decide(game).shuffle }
    _ = game.advance(orders, :pink)
    highest = max(highest, game.climbers.of(side).height())
  }

  highest
}

// That isn't enough to win a race, as README.md explains.
test "balancing alone gets a crab higher before its first fall, by half as much again" (
  side: Side,
) {
  idle = List.filled_by(12, seed => first_climb(side, seed, false))
  balanced = List.filled_by(12, seed => first_climb(side, seed, true))
  for seed in 0..12 { expect balanced[seed] > idle[seed] }
  expect balanced.sum() > 1.5 * idle.sum()
}

test "each skill climbs higher than the one below it" {
  climbs = [Skill.dozy, :fair, :sharp].map(skill => {
    List.filled_by(36, seed => first_climb(:blue, seed, true, skill: skill)).sum() / 36.0
  })

  expect climbs[0] + 10.0 < climbs[1] and climbs[1] + 10.0 < climbs[2]
}
