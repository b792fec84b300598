import ../art/alphabet
import ../rules/vector { Vector }

test "every line can be lettered, and fits in a bubble" (venue: Venue, topic: Topic) {
  for words in script(venue, topic) {
    for line in words.replace("*", "Blue").split('/') {
      expect alphabet.set(line).width < 125.0
      expect alphabet.set(line.replace(" ", "")).letters
        .all(letter => not letter.strokes.is_empty())
    }
  }
}

test "a remark names its crab, stays long enough to read, and then goes" {
  var worms = Hecklers()
  worms.watch(0.1, Race(1), [:sat(:pink), :standoff(:blue)])
  worms.watch(1.0, Race(1), [:snapped(:pink, Vector {})])
  expect worms.remark() == Remark { lines: ["Blue sat first.", "I saw it."], side: :blue }
  worms.watch(2.0, Race(1), [])
  expect worms.remark() is none
}

test "the worms can't keep quiet for long" {
  var worms = Hecklers()
  worms.watch(4.1, Race(1), [])
  expect worms.remark() is not none
}

test "each spring has its own heckles" (topic: Topic) {
  lines = Venue.all.flat_map(venue => script(venue, topic).map(words => Text(words)))
  expect Set.of(lines).size == lines.size
}

test "the worms heckle from the script of the spring that they're at" {
  var worms = Hecklers()
  for (venue, words) in [
    (Venue.home, "Oh, how generous!"),
    (:narrows, "Budge up, Pink!"),
    (:ruins, "That's a listed vent!"),
    (:hiccup, "That won't cure it, Pink."),
    (:home, "Warm enough for you, Pink?"),
  ] {
    worms.watch(2.0, Race(1, venue: venue), [:sat(:pink)])
    expect worms.remark().map(remark => remark.lines.join(" ")) == words
  }
}
