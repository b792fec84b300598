// What tells the springs apart at a glance. It's all behind the race, and has no outlines, so that
// nobody takes it for something that a chimney could hit.
import browser
import ../rules/vector { Vector }
import ../rules/venue { Venue }
import ./inks { Tint }
import ./press { Press }
import ./shapes { scatter }

const old_marble = Tint { yellow: 6, blue: 4 }

// The film of ink that each spring's water has over Home's.
table stain(venue: Venue) -> Tint {
  :home    => Tint {}
  :narrows => Tint { blue: 1 }
  :ruins   => Tint { yellow: 3 }
  :hiccup  => Tint { pink: 2 }
}

pub fn draw(press: Press, venue: Venue, time: F64) {
  press.wash(press.whole_sheet(), stain(venue))
  for hand in [-1.0, 1.0] {
    press.placed(Vector {}, stretch: Vector(hand, 1.0), () => match venue {
      :home => {}
      :narrows => draw_cliff(press, hand)
      :ruins => draw_colonnade(press, hand)
      :hiccup => draw_mud_pots(press, time + hand)
    })
  }
}

// Each of these draws the right half of its spring, which `hand` makes a little unlike the left.
fn draw_cliff(press: Press, hand: F64) {
  for (distance, tint) in [(235.0, Tint { blue: 2, pink: 1 }), (345.0, Tint { blue: 1, pink: 2 })] {
    ledges = (press.corner.y / 45.0).to_int_clamped(0, 200) + 3
    face = List.filled_by(ledges, i => {
      Vector(distance + 46.0 * scatter(i + (hand * distance).to_int_clamped()), 45.0 * F64(i - 1))
    })

    behind = max(press.corner.x, distance + 46.0) + 10.0
    press.wash(
      shapes.polygon(face + [Vector(behind, 45.0 * F64(ledges)), Vector(behind, -45.0)]),
      tint,
    )
  }
}

fn draw_colonnade(press: Press, hand: F64) {
  for column in 0..(press.corner.x / 150.0).to_int_clamped(0, 40) {
    // The nearest two still hold up their lintel, and the rest have broken off.
    is_whole = column < 2
    lean = if is_whole { 0.0 } else { 0.12 * scatter(column + 20) - 0.06 }
    height = if is_whole { 480.0 } else { 170.0 + 260.0 * scatter(column + hand.to_int_clamped()) }
    press.placed(Vector(280.0 + 150.0 * F64(column), 0.0), tilt: lean, () => {
      press.fill(Path2D("M-30-5V{height}l18 16l14-22l16 12l12-18V-5Z"), old_marble)
      press.stroke(
        Path2D("M-15 0V{height - 24.0}M0 0V{height - 24.0}M15 0V{height - 24.0}"),
        tint: inks.paper,
        width: 3.0,
      )
      if is_whole {
        press.fill(Path2D("M-30 {height - 18.0}l-14 20v16h88v-16l-14-20Z"), old_marble)
      }
    })
  }

  press.fill(
    Path2D("M244 501l12 20l-16 18l22 14L490 {600.0 + 20.0 * hand}l-8-34L496 530L486 501Z"),
    old_marble,
  )
}

fn draw_mud_pots(press: Press, time: F64) {
  for pot in 0..(press.corner.x / 170.0).to_int_clamped(0, 40) {
    (x, height) = (275.0 + 170.0 * F64(pot), 170.0 + 90.0 * scatter(pot + 7))
    press.fill(
      Path2D(
        "M{x - 105.0}-5Q{x - 30.0} 60 {x - 30.0} {height}q30-14 60 0Q{x + 30.0} 60 {x + 105.0}-5Z"
      ),
      Tint { pink: 6, yellow: 4 },
    )

    for bubble in 0..4 {
      risen = (F64(bubble) / 4.0 + 0.09 * time + scatter(pot)).floor_mod(1.0)
      at = Vector(x + 22.0 * risen * (9.0 * risen + F64(pot)).sin(), height + 420.0 * risen)
      radius = min(8.0 + 30.0 * risen, 300.0 * (1.0 - risen))
      press.fill(shapes.circle(at, radius), Tint { pink: 4 })
      press.fill(shapes.circle(at + Vector(-0.3, 0.35) * radius, 0.3 * radius), inks.paper)
    }
  }
}
