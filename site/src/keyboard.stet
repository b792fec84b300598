// What the keys do, both in a race and in its pause menu.
import ./play/controls { Hold, key_at }
import ./session

pub fn key_down(event: KeyEvent) {
  // The browser keeps its own shortcuts, such as Ctrl+S and Alt+Left.
  if event.ctrl or event.alt or event.meta { return }
  if event.key == "Escape" {
    event.prevent_default()
    if event.repeat { return }
    if session.is_paused { session.resume() } else { session.pause() }
  } else if key_at(event.code) is some(key) and session.game.mode != :demo {
    // The arrows still have to scroll the pause menu.
    if not session.is_paused { event.prevent_default() }
    session.press(Hold { key }, event.time_stamp)
  }
}

pub fn key_up(event: KeyEvent) {
  if key_at(event.code) is some(key) { session.release(Hold { key }, event.time_stamp) }
}
