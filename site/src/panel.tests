import ./rules/bot { Bot }
import ./rules/side { Both }
import ./rules/ticks

fn won_by_a_sharp_bot(seed: Int) -> Race {
  var contest = Race(seed), pink = Bot(:pink, :sharp, seed), blue = Bot(:blue, :sharp, seed)
  while contest.lunch is none {
    _ = contest.advance(Both { pink: pink.decide(contest), blue: blue.decide(contest) }, :pink)
  }

  contest
}

fn readings(contest: Race) -> List<Text> {
  Side.all.map(side => "{activity(contest, side)}, {progress(contest, side)}")
}

test "the panels give the winning moment's heights after both chimneys have fallen" {
  var contest = won_by_a_sharp_bot(70)
  expect contest.climbers.blue.height().floor() == 413.0
  for _ in 0..5 * ticks.per_second {
    _ = contest.advance(Both { pink: Order {}, blue: Order {} }, :pink)
  }

  expect Side.all.all(side => contest.climbers.of(side).height() < 200.0)
  expect readings(contest) == ["Eating, 4.7 of 4.7 m", "Hungry, 4.1 of 4.7 m"]
}

test "whatever is pressed after a win, neither panel changes" (seed: u8, turns: [Both<Order>; 3]) {
  set_time_limit(3m)
  var contest = won_by_a_sharp_bot(seed)
  at_the_win = readings(contest)
  for orders in turns {
    for _ in 0..2 * ticks.per_second { _ = contest.advance(orders, :pink) }
    expect readings(contest) == at_the_win
  }
}
