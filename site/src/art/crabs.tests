import ../rules/bot { Bot }
import ../rules/crab { Order }
import ../rules/side { Both }

test "a crab never jumps from one place to another, whatever befalls it" {
  seed = each(0..4)
  var game = Race(seed), pink = Bot(:pink, :dozy, seed), blue = Bot(:blue, :sharp, seed)
  while not Side.all.any(side => is_dining(game, side)) {
    before = placement(game, :pink).at
    _ = game.advance(Both { pink: pink.decide(game), blue: blue.decide(game) }, :pink)
    expect (placement(game, :pink).at - before).length() < 25.0
  }
}

test "a corked crab doesn't jump across the screen when its noodle snaps late" {
  sit = Order { wants_to_sit: true }
  var game = Race(150)
  while game.time < 35.0 {
    before = placement(game, :pink).at
    _ = game.advance(Both { pink: sit, blue: sit }, :pink)
    expect (placement(game, :pink).at - before).length() < 25.0
  }
}
