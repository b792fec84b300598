// Presses and releases come between frames, and wait here for the next one to be played.
import ../rules/event { Event }
import ./controls { Controls, Hold, Holder }
import ./game { Game }

// `time_stamp` is in milliseconds, on the clock that times the frames.
pub data Change { hold: Hold, is_down: Bool, time_stamp: F64 }

pub type Inputs { controls: Controls = Controls {}, waiting: List<Change> = [] }

pub fn Inputs.new() -> Inputs { Inputs {} }

pub fn Inputs.hear(edit self, change: Change) { @waiting.push(change) }

// What can come between a press and its release.
pub type Interruption = new_race | new_match | title_screen | leaving_the_window

// This alone decides what stays held. Whatever doesn't has to be pressed again.
table stays_held(interruption: Interruption, holder: Holder) -> Bool {
  // Within a match, the page hears every press and release.
  :new_race           | _         => true
  // The title screen takes no keys, so every match begins with none held, wherever it's started.
  :new_match          | :keyboard => false
  // One finger can stay on a pad while another taps "New match".
  :new_match          | _         => true
  // The title screen has no pads, so it won't hear of a finger that's lifted from one.
  :title_screen       | _         => false
  // The page won't hear of a key that's let go in another window.
  :leaving_the_window | _         => false
}

pub fn Inputs.interrupt(edit self, interruption: Interruption) {
  @controls.holds.retain(hold => stays_held(interruption, hold.holder))
  @waiting.retain(change => stays_held(interruption, change.hold.holder))
}

// Plays the `seconds` that led up to `now`, with each change at the moment that it was made.
pub fn Inputs.play(edit self, edit game: Game, seconds: F64, now: F64) -> List<Event> {
  var events = List<Event>(), unplayed = seconds
  for change in @waiting.filter(change => change.time_stamp <= now) {
    // A change that's older than these seconds, as one from a pause is, counts from their start.
    age = min((now - change.time_stamp) / 1000.0, unplayed)
    events.append(game.advance(unplayed - age, @controls))
    unplayed = age
    if change.is_down { @controls.press(change.hold) } else { @controls.release(change.hold) }
  }

  @waiting.retain(change => change.time_stamp > now)
  events + game.advance(unplayed, @controls)
}
