import ../rules/crab { Order }
import ../rules/side { Both }

fn advice_after(pink: Order, blue: Order, ticks: Int) -> (Advice?, Advice?) {
  var race = Race(1)
  for _ in 0..ticks { _ = race.advance(Both { pink, blue }, :blue) }
  (advice(race, :pink), advice(race, :blue))
}

test "a crab that has tipped its chimney is sent back the other way" {
  (left, right) = (Order { shuffle: :left }, Order { shuffle: :right })
  expect advice_after(left, right, 10) is (none, none)
  expect advice_after(left, right, 600) is (some(:go_right), some(:go_left))
}

test "only the crab that's about to be fired is told to get up" {
  sit = Order { wants_to_sit: true }
  expect advice_after(sit, sit, 60) is (none, some(:get_up))
}

test "the arrow goes as a crab sits, and is back as soon as it stands" {
  var race = Race(1)
  while race.climbers.pink.lean() < 30.0 {
    _ = race.advance(Both { pink: Order { shuffle: :right }, blue: Order {} }, :pink)
  }

  for wants_to_sit in [false, true, true, false] {
    _ = race.advance(Both { pink: Order { wants_to_sit }, blue: Order {} }, :pink)
    expect race.climbers.pink.lean() >= 24.0
    expect advice(race, :pink) == if wants_to_sit { none } else { some(Advice.go_left) }
  }
}
