test "a match that goes the distance is won 3 to 2, and then offers nothing" {
  var card = Scorecard()
  expect card.offers() == []
  card.record(:pink)
  expect card.offers() == [Venue.narrows, :ruins, :hiccup]
  expect card.begin(:ruins)
  card.record(:blue)
  expect card.offers() == [Venue.home, :narrows, :hiccup]

  for (venue, winner) in [(Venue.hiccup, Side.pink), (:ruins, :blue), (:narrows, :pink)] {
    expect card.champion() is none and card.begin(venue)
    card.record(winner)
  }

  expect card.champion() == Side.pink and card.lunches(:pink) == 3 and card.lunches(:blue) == 2
  expect card.offers() == [] and not card.begin(each(Venue.all))
  expect card.finishes.map(finish => "{finish.venue.name} {finish.winner.name}").join(", ")
    == "home pink, ruins blue, hiccup pink, ruins blue, narrows pink"
}

test "three lunches running end a match" (side: Side) {
  var card = Scorecard()
  card.record(side)
  for venue in [Venue.narrows, :home] {
    expect card.begin(venue)
    card.record(side)
  }

  expect card.champion() == side and card.offers() == []
}

test "a race can't begin where the last one was, or while another is underway" {
  var card = Scorecard()
  expect not card.begin(:ruins)
  card.record(:blue)
  expect not card.begin(:home)
  expect card.begin(:hiccup)
  expect not card.begin(:narrows) and card.underway == Venue.hiccup
}

test "the first race can only restart at Home" {
  var card = Scorecard()
  expect card.restart_offers() == [Venue.home]
  expect not card.restart(each(Venue.narrows, Venue.ruins, Venue.hiccup))
  expect card.restart(:home) and card == Scorecard()
}

test "a later race restarts at its own spring or another, but not where the last was finished" {
  var card = Scorecard()
  card.record(:pink)
  expect card.begin(:ruins)
  expect card.restart_offers() == [Venue.ruins, :narrows, :hiccup]
  expect not card.restart(:home) and card.restart(:hiccup)
  expect card.restart_offers() == [Venue.hiccup, :narrows, :ruins]

  // The Ruins was dropped, so it doesn't count as raced.
  card.record(:blue)
  expect card.finishes.map(finish => finish.venue) == [Venue.home, :hiccup]
  expect card.offers() == [Venue.home, :narrows, :ruins] and card.begin(:ruins)
  expect card.restart_offers() == [Venue.ruins, :home, :narrows]
}

test "a race that has been won can't be restarted" (venue: Venue) {
  var card = Scorecard()
  card.record(:pink)
  expect card.restart_offers() == [] and not card.restart(venue)
}
