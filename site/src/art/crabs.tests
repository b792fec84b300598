import ../rules/bot { Bot }
import ../rules/side { Both }

test "a crab never jumps from one place to another, whatever befalls it" {
  seed = each(0..4)
  var game = Race(seed), pink = Bot(:pink, :dozy, seed), blue = Bot(:blue, :sharp, seed)
  while not Side.all.any(side => is_dining(game, side)) {
    before = placement(game, :pink).at
    _ = game.advance(Both { pink: pink.decide(game), blue: blue.decide(game) }, :pink)
    expect (placement(game, :pink).at - before).length() < 25.0
  }
}
