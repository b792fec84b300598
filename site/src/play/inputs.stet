// Presses and releases come between frames, and wait here for the next one to be played.
import ../rules/event { Event }
import ./controls { Controls, Hold }
import ./game { Game }

// `at` is in milliseconds, on the clock that times the frames.
pub data Change { hold: Hold, is_down: Bool, at: F64 }

pub type Inputs { controls: Controls = Controls {}, waiting: List<Change> = [] }

pub fn Inputs.new() -> Inputs { Inputs {} }

pub fn Inputs.hear(edit self, change: Change) { @waiting.push(change) }

// Plays the `seconds` that led up to `now`, with each change at the moment that it was made.
pub fn Inputs.play(edit self, edit game: Game, seconds: F64, now: F64) -> List<Event> {
  var events = List<Event>(), unplayed = seconds
  for change in replace(edit @waiting, []) {
    // A change that's older than these seconds, as one from a pause is, counts from their start.
    age = ((now - change.at) / 1000.0).clamp(0.0, unplayed)
    events.append(game.advance(unplayed - age, @controls))
    unplayed = age
    if change.is_down { @controls.press(change.hold) } else { @controls.release(change.hold) }
  }

  events + game.advance(unplayed, @controls)
}
