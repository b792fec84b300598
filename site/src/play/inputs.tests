import ./controls { Key }

// A duel after its countdown and one second more, in which one key was held for a while. The times
// are in milliseconds.
fn game_after(frame: Int, key: Key, from: Int, to: Int) -> Game {
  var game = Game(:duel, 1), inputs = Inputs(), last_frame = 0
  for now in 1..=3000 {
    if now == 2000 + from or now == 2000 + to {
      inputs.hear(Change { hold: Hold { key }, is_down: now == 2000 + from, time_stamp: F64(now) })
    }

    if now % frame == 0 or now == 3000 {
      _ = inputs.play(edit game, F64(now - last_frame) / 1000.0, F64(now))
      last_frame = now
    }
  }

  game
}

test "a tap that begins and ends between two frames isn't lost" {
  expect game_after(60, :d, 945, 995).race.climbers.pink.crab.offset > 0.2
}

type Frame = Int where 4 <= it <= 250
type Wait = Int where 1 <= it <= 499

test "a key counts for as long as it's held, at any frame rate" (
  frame: Frame,
  from: Wait,
  held: Wait,
) {
  blue = game_after(frame, :s, from, from + held).race.climbers.blue.chimney

  // Blue grows 19 a second, and 29 more while pink sits. Each can be out by a tick.
  expect blue.rings.sum(ring => ring.length).is_near(36.0 + 19.0 + 29.0 * F64(held) / 1000.0, 0.41)
}

test "a tap that's made while a frame is running late counts in the next one" {
  var game = Game(:duel, 1), inputs = Inputs()
  inputs.hear(Change { hold: Hold { key: :s }, is_down: true, time_stamp: 2110.0 })
  inputs.hear(Change { hold: Hold { key: :s }, is_down: false, time_stamp: 2150.0 })
  expect inputs.play(edit game, 2.1, 2100.0).is_empty()
  expect inputs.play(edit game, 0.1, 2200.0) == [:sat(:pink)]
}

// Who sits down after an interruption, if a key was holding pink and a finger was holding blue. It
// mustn't matter whether a frame has played those presses.
fn sitters_after(interruption: Interruption) -> List<Event> {
  is_played = each(false, true)
  var game = Game(:duel, 1), inputs = Inputs()
  for hold in [Hold { key: :s }, Hold { key: :down, holder: :finger(1) }] {
    inputs.hear(Change { hold, is_down: true, time_stamp: 0.0 })
  }

  if is_played { _ = inputs.play(edit game, 0.1, 100.0) }
  inputs.interrupt(interruption)
  inputs.play(edit game, 2.1, 2200.0)
}

test sitters_after {
  :new_race           => [:sat(:pink), :sat(:blue), :standoff(:pink)]
  :new_match          => [:sat(:blue)]
  :title_screen       => []
  :leaving_the_window => []
}
