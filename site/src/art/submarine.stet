// The submarine, its dangling basket, and the sandwich.
import browser
import ../rules/race { Race }
import ../rules/vector { Vector }
import ./inks { Tint }
import ./press { Press }
import ./shapes

// How long the winner takes to jump into the basket.
pub const leap_seconds = 0.7

// The rope pays out, with a bounce, under the winner's weight.
fn rope_length(race: Race) -> F64 {
  laden = max(0.0, race.seconds_since_lunch() - leap_seconds)
  92.0 + 56.0 * (1.0 - (-4.0 * laden).exp() * (9.0 * laden).cos())
}

fn hull_at(race: Race) -> Vector {
  Vector(0.0, race.venue.lunch_height + 132.0 + 3.0 * (1.3 * race.time).sin())
}

fn swing(race: Race) -> F64 { -0.16 * race.current() + 0.04 * (2.1 * race.time).sin() }

// The middle of the basket's rim.
pub fn basket_at(race: Race) -> Vector {
  hull_at(race) - Vector(0.0, 30.0) - Vector.along(swing(race)) * rope_length(race)
}

pub fn draw_beam(press: Press, race: Race) {
  lamp = hull_at(race)
  beam = shapes.polygon([
    lamp + Vector(20.0, 0.0),
    Vector(330.0, 0.0),
    Vector(-330.0, 0.0),
    lamp - Vector(20.0, 0.0),
  ])
  press.fill(beam, inks.paper)
  press.wash(beam, Tint { yellow: 1 })
  press.overprint(beam, Tint { yellow: 1 })
}

pub fn draw_hull(press: Press, race: Race) {
  press.placed(hull_at(race), tilt: 0.025 * race.time.sin(), () => {
    press.tube(Path2D("M14 36V48H26"), inks.yellow, 4.0)
    press.outlined(shapes.box(Vector(-26.0, 20.0), Vector(24.0, 41.0), rounding: 7.0), inks.orange)
    press.outlined(Path2D("M-78 0L-104 32H-116L-110 0L-116-32H-104Z"), inks.red)
    press.outlined(
      shapes.oval(Vector(-123.0, 0.0), 4.0, 5.0 + 16.0 * (9.0 * race.time).sin().abs()),
      inks.paper,
    )

    hull = Path2D("M-116 0Q-80 31 0 31H52C106 31 106-31 52-31H0Q-80-31-116 0Z")
    press.fill(hull, inks.yellow)
    press.overprint(Path2D("M-104-9Q0-20 88-13Q78-31 52-31H0Q-70-31-104-9Z"), Tint { pink: 4 })
    press.stroke(hull)
    for x in [-52.0, -18.0] {
      press.outlined(shapes.circle(Vector(x, 3.0), 9.0), Tint { blue: 4 })
    }

    press.placed(Vector(42.0, 2.0), () => draw_pilot(press))
  })
}

// It's her sandwich.
fn draw_pilot(press: Press) {
  press.tube(shapes.circle(Vector {}, 21.0), inks.red, 3.0)
  press.fill(shapes.circle(Vector {}, 17.0), inks.paper)
  press.fill(Path2D("M-17 3Q-12 18 0 18Q14 18 17 3Q8 6 3 11Q-6 5-17 3Z"), inks.orange)
  for x in [-6.0, 6.0] {
    press.fill(shapes.oval(Vector(x - 1.0, -1.0), 2.4, 3.2), inks.dark)
  }

  press.stroke(Path2D("M-5-11Q-1-6 3-11"))
}

pub fn draw_rope(press: Press, race: Race) {
  press.placed(basket_at(race), tilt: swing(race), () => {
    press.stroke(Path2D("M-44 0L0 66L44 0M0 66V{rope_length(race)}"))
  })
}

pub fn draw_basket(press: Press, race: Race, has_sandwich: Bool) {
  press.placed(basket_at(race), tilt: swing(race), () => {
    if has_sandwich {
      press.placed(Vector(0.0, 1.0), tilt: -0.06, () => draw_sandwich(press))
    }

    press.outlined(Path2D("M-44 0L-36-24H36L44 0Z"), inks.orange)
    press.stroke(Path2D("M-40-12H40M-27 0l5-24M-9 0l2-24M9 0l-2-24M27 0l-5-24"), width: 1.8)
    press.tube(Path2D("M-45 0H45"), inks.yellow, 3.0)
  })
}

pub fn draw_sandwich(press: Press) {
  bread = Tint { yellow: 5, pink: 1 }
  press.outlined(shapes.box(Vector(-33.0, 1.0), Vector(33.0, 12.0), rounding: 4.0), bread)
  press.fill(shapes.box(Vector(-36.0, 12.0), Vector(36.0, 20.0), rounding: 4.0), inks.red)
  press.fill(Path2D("M-35 24H35V19H22L10 8L-2 19H-35Z"), inks.yellow)
  press.stroke(Path2D("M-36 26q4-6 9 0t9 0t9 0t9 0t9 0t9 0t9 0t9 0"), tint: inks.green, width: 6.0)
  press.outlined(Path2D("M-33 30Q-37 43-20 43H20Q37 43 33 30Z"), bread)
  press.stroke(Path2D("M-16 43L-19 58"), width: 2.0)
  press.fill(shapes.oval(Vector(-18.0, 52.0), 6.0, 4.5), inks.green)
  press.fill(shapes.circle(Vector(-15.0, 52.0), 2.2), inks.red)
}
