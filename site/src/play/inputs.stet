// Presses and releases come between frames, and wait here for the next one to be played.
import ../rules/event { Event }
import ./controls { Controls, Hold }
import ./game { Game }

// `time_stamp` is in milliseconds, on the clock that times the frames.
pub data Change { hold: Hold, is_down: Bool, time_stamp: F64 }

pub type Inputs { controls: Controls = Controls {}, waiting: List<Change> = [] }

pub fn Inputs.new() -> Inputs { Inputs {} }

pub fn Inputs.hear(edit self, change: Change) { @waiting.push(change) }

pub fn Inputs.keep_only_pads(edit self) {
  @controls.holds.retain(hold => hold.holder != :keyboard)
  @waiting.retain(change => change.hold.holder != :keyboard)
}

// Plays the `seconds` that led up to `now`, with each change at the moment that it was made.
pub fn Inputs.play(edit self, edit game: Game, seconds: F64, now: F64) -> List<Event> {
  var events = List<Event>(), unplayed = seconds
  for change in @waiting.filter(change => change.time_stamp <= now) {
    // A change that's older than these seconds, as one from a pause is, counts from their start.
    age = min((now - change.time_stamp) / 1000.0, unplayed)
    events.append(game.advance(unplayed - age, @controls))
    unplayed = age
    if change.is_down { @controls.press(change.hold) } else { @controls.release(change.hold) }
  }

  @waiting.retain(change => change.time_stamp > now)
  events + game.advance(unplayed, @controls)
}
