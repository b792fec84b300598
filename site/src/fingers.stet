// Fingers are followed by touch events, since a browser sends no pointer events for any of them
// once it takes one to be scrolling.
import browser
import ./rules/vector { Vector }

// Where a finger was in the window, and when, in milliseconds on the clock that times the frames.
pub data Finger { number: Int, place: Vector, time_stamp: F64 }

// The fingers that a touch event is about.
pub fn of(handle: EventHandle) -> List<Finger> {
  event = browser.event_of(handle)?.as<TouchEvent>() else panic("this isn't a touch event")

  // A test's clock doesn't stamp the browser's own events, so they can seem to be in its future.
  time_stamp = min(event.time_stamp, window.performance.now())

  // The browser also lists the fingers on other elements that changed at the same moment.
  own = event.changed_touches.filter(touch => touch.target == event.target)
  own.map(touch => Finger {
    number: touch.identifier,
    place: Vector(touch.client_x, touch.client_y),
    time_stamp,
  })
}
