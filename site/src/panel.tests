import ./rules/bot { Bot }
import ./rules/side { Both }
import ./rules/ticks

fn won_by_a_sharp_bot(seed: Int) -> Race {
  var race = Race(seed), pink = Bot(:pink, :sharp, seed), blue = Bot(:blue, :sharp, seed)
  while race.lunch is none {
    _ = race.advance(Both { pink: pink.decide(race), blue: blue.decide(race) }, :pink)
  }

  race
}

fn readings(race: Race) -> List<Text> {
  Side.all.map(side => "{activity(race, side)}, {progress(race, side)}")
}

test "the panels give the winning moment's heights after both chimneys have fallen" {
  var race = won_by_a_sharp_bot(70)
  expect race.climbers.blue.height().floor() == 413.0
  for _ in 0..5 * ticks.per_second {
    _ = race.advance(Both { pink: Order {}, blue: Order {} }, :pink)
  }

  expect Side.all.all(side => race.climbers.of(side).height() < 200.0)
  expect readings(race) == ["Eating, 4.7 of 4.7 m", "Hungry, 4.1 of 4.7 m"]
}

test "whatever is pressed after a win, neither panel changes" (seed: u8, turns: [Both<Order>; 3]) {
  set_time_limit(3m)
  var race = won_by_a_sharp_bot(seed)
  at_the_win = readings(race)
  for orders in turns {
    for _ in 0..2 * ticks.per_second { _ = race.advance(orders, :pink) }
    expect readings(race) == at_the_win
  }
}
