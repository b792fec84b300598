// The canvas, and the loop that plays and prints a frame at a time.
import browser
import ./art/press { Press }
import ./art/rubble { RubbleLayer }
import ./art/scene
import ./rules/venue { Venue }
import ./session

// A longer gap between frames counts as this long, so that a stall doesn't skip part of the race.
const longest_frame = 0.25

// Each frame is drawn several times over, so a very large screen gets a coarser print.
const most_pixels = 2_600_000.0

// All that has to be made again when the canvas changes size, the race is at another spring, or the
// browser has reset its graphics.
data PrintShop { size: (F64, F64), venue: Venue, press: Press, rubble: RubbleLayer }

fn PrintShop.is_wiped(self) -> Bool { @press.is_wiped() or @rubble.layer.is_wiped() }

pub view Stage() {
  <canvas
    role="img"
    aria-label="{session.game.race.venue.title}. Two crabs ride two chimneys up toward a sandwich in a submarine's basket"
    on.mount={await animate(element)}
  ></canvas>
}

fn animate(canvas: HTMLCanvasElement) {
  sheet = canvas.get_context("2d", alpha: false) else return
  prefers_calm = Window.matches_media("(prefers-reduced-motion: reduce)")
  var shop = fit(canvas)
  var last_frame = await Window.next_frame()
  loop {
    now = await Window.next_frame()
    session.advance(min((now - last_frame) / 1000.0, longest_frame), now)
    last_frame = now
    if wanted_size(canvas) != shop.size
        or session.game.race.venue != shop.venue
        or shop.is_wiped() {
      shop = fit(canvas)
    }

    scene.draw(shop.press, edit shop.rubble, session.game, session.effects)
    shop.press.print(sheet, if prefers_calm { 0.0 } else { session.effects.jolt() })
  }
}

fn wanted_size(canvas: HTMLCanvasElement) -> (F64, F64) {
  (width, height) = (F64(max(1, canvas.client_width)), F64(max(1, canvas.client_height)))
  density = min(window.device_pixel_ratio, (most_pixels / (width * height)).sqrt())
  ((width * density).ceil(), (height * density).ceil())
}

fn fit(canvas: HTMLCanvasElement) -> PrintShop {
  (width, height) = wanted_size(canvas)
  canvas.width = width
  canvas.height = height
  venue = session.game.race.venue
  PrintShop {
    size: (width, height),
    venue,
    press: Press(width, height, venue.lunch_height),
    rubble: RubbleLayer { layer: Press(width, height, venue.lunch_height) },
  }
}
