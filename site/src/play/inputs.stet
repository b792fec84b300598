// Presses and releases come between frames, and wait here for the next one to be played.
import ../rules/event { Event }
import ./controls { Controls, Hold }
import ./game { Game }

// `at` is in milliseconds, on the clock that times the frames.
pub data Change { hold: Hold, is_down: Bool, at: F64 }

pub type Inputs { controls: Controls = Controls {}, waiting: List<Change> = [] }

pub fn Inputs.new() -> Inputs { Inputs {} }

pub fn Inputs.hear(edit self, change: Change) { @waiting.push(change) }

// Plays the `seconds` that led up to `now`.
pub fn Inputs.play(edit self, edit game: Game, seconds: F64, _now: F64) -> List<Event> {
  for change in replace(edit @waiting, []) {
    if change.is_down { @controls.press(change.hold) } else { @controls.release(change.hold) }
  }

  game.advance(seconds, @controls)
}
