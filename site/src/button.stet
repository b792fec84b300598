// A button that answers a tap, whatever other fingers are down.
import ./fingers
import ./rules/vector { Vector }

// A finger that slides more than this many pixels isn't tapping.
const longest_slip = 15.0

// A browser only makes a click of a finger that's alone, and gives it to whatever is under that
// finger by the time it lifts. So `on.press` is for a finger that lands here and lifts, or a click
// that's no finger's.
pub view Button(on.press, children: view(), ...button) {
  var landings = Map<Int, Vector>()

  <button
    on.touchstart={
      for finger in fingers.of(event.handle) { @landings[finger.number] = finger.place }
    }
    on.touchmove={
      for finger in fingers.of(event.handle) {
        landing = @landings.get(finger.number) else continue
        if (finger.place - landing).length() > longest_slip {
          _ = @landings.swap_remove(finger.number)
        }
      }
    }
    on.touchend.prevent={
      for finger in fingers.of(event.handle) {
        if @landings.swap_remove(finger.number) is not none { on.press() }
      }
    }
    on.click={if not event.touch { on.press() }}
    ...
  >
    children()
  </button>
}
