import ../art/alphabet
import ../rules/vector { Vector }

test "every line can be lettered, and fits in a bubble" (topic: Topic) {
  for words in script(topic) {
    for line in words.replace("*", "Blue").split('/') {
      expect alphabet.set(line).width < 125.0
      expect alphabet.set(line.replace(" ", "")).letters
        .all(letter => not letter.strokes.is_empty())
    }
  }
}

test "a remark names its crab, stays long enough to read, and then goes" {
  var worms = Hecklers()
  worms.watch(0.1, Race(1), [:sat(:pink), :standoff(:blue)])
  worms.watch(1.0, Race(1), [:snapped(:pink, Vector {})])
  expect worms.remark() == Remark { lines: ["Blue sat first.", "I saw it."], side: :blue }
  worms.watch(2.0, Race(1), [])
  expect worms.remark() is none
}

test "the worms can't keep quiet for long" {
  var worms = Hecklers()
  worms.watch(4.1, Race(1), [])
  expect worms.remark() is not none
}
