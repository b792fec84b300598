import ../rules/crab { Order }
import ../rules/side { Both }

test "a calm race is quiet, and a standoff whistles higher and higher" {
  sit = Order { wants_to_sit: true }
  var race = Race(1), pitch = 0.0
  expect warnings(race).is_empty()
  for _ in 0..179 {
    _ = race.advance(Both { pink: sit, blue: sit }, :pink)
    whistle = warnings(race)[0].from
    expect whistle > pitch
    pitch = whistle
  }
}

test "a chimney creaks for the last half second before it snaps, and not while it's sound" {
  orders = Both { pink: Order {}, blue: Order { shuffle: :right } }
  var race = Race(1), creaks = List<Bool>()
  while race.advance(orders, :pink).is_empty() {
    creaks.push(warnings(race).any(note => note.is_raspy))
  }

  expect not creaks[..creaks.size / 2].has(true) and not creaks[creaks.size - 60..].has(false)
}
