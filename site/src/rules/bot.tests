import ./side { Both }

// How many of twelve races a sharp blue bot wins. With no skill, pink doesn't touch the keys.
fn wins_against(skill: Skill?) -> Int {
  var wins = 0
  for seed in 0..12 {
    var game = Race(seed)
    var blue = Bot(:blue, :sharp, seed)
    var pink = skill.map(it => Bot(:pink, it, seed))
    while game.lunch is none {
      order = if edit pink is some(bot) { bot.decide(game) } else { Order {} }
      _ = game.advance(Both { pink: order, blue: blue.decide(game) }, :pink)
    }

    expect 15.0 < game.time < 120.0
    if game.lunch?.winner == :blue { wins += 1 }
  }

  wins
}

test "balancing beats doing nothing" { expect wins_against(none) >= 10 }

test "a sharp bot beats a dozy one" { expect wins_against(Skill.dozy) >= 8 }
