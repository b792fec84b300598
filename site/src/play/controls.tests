fn holding(keys: [Key]) -> Controls {
  var controls = Controls {}
  for key in keys { controls.press(Hold { key }) }
  controls
}

test "each player's keys move only their own crab" {
  controls = holding([:a, :down])
  expect controls.order([:pink]) == Order { shuffle: :left }
  expect controls.order([:blue]) == Order { wants_to_sit: true }
}

test "the later direction counts until it's let go" {
  var controls = holding([:a, :d])
  expect controls.order([:pink]).shuffle == :right
  controls.release(Hold { key: :d })
  expect controls.order([:pink]).shuffle == :left
}

test "a key that repeats keeps its place in line" {
  expect holding([:a, :down, :s, :down]).first_to_sit() == Side.blue
}

test "a pad stays down until the last finger lifts" {
  var controls = Controls {}
  for finger in [1, 2] { controls.press(Hold { key: :s, holder: :finger(finger) }) }
  controls.release(Hold { key: :s, holder: :finger(1) })
  expect controls.order([:pink]).wants_to_sit
  controls.release(Hold { key: :s, holder: :finger(2) })
  expect not controls.order([:pink]).wants_to_sit
}
