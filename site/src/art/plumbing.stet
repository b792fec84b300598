// A cutaway of the spring, which shows where its water is going: up a pipe, or into the bulge.
import browser
import math { pi }
import ../rules/race { Race }
import ../rules/side { Side }
import ../rules/vector { Vector }
import ./inks { Tint }
import ./press { Press }
import ./shapes

const chamber = Vector(0.0, -92.0)
const bulge_rise = 120.0

// The bulge stops this far short of each vent.
const bulge_margin = 15.0

pub fn draw(press: Press, race: Race) {
  swell = race.spring.fullness()
  press.fill(shapes.oval(chamber, 105.0 + 70.0 * swell, 52.0 + 20.0 * swell), Tint {
    pink: 10,
    blue: 5,
  })

  feed_width = 15.0 * F64(race.tide().inflow())
  press.stroke(Path2D("M0-100C-12-125 10-135 0-160"), tint: inks.orange, width: feed_width)
  for side in Side.all { draw_pipe(press, race, side) }
  press.fill(shapes.oval(chamber, 62.0 + 44.0 * swell, 36.0 + 24.0 * swell), inks.red)
  press.fill(shapes.oval(chamber, 52.0 + 40.0 * swell, 30.0 + 20.0 * swell), inks.orange)
  press.placed(chamber, () => draw_gauge(press, swell))
}

// The more water a pipe carries, the fatter it is, and the faster its dashes run.
fn draw_pipe(press: Press, race: Race, side: Side) {
  (flow, vent_x) = (race.spring.flow.of(side), F64(race.venue.vent_x(side)))
  pipe = shapes.line(List.filled_by(17, i => along_pipe(vent_x, F64(i) / 16.0)))
  rush = F64(min(flow, 3))
  press.stroke(pipe, tint: inks.player(side), width: 18.0 + 10.0 * rush)
  press.stroke(pipe, tint: if flow == 0 { inks.dark } else { inks.yellow }, width: 6.0 + 9.0 * rush)
  if flow == 0 { return }
  for dash in 0..6 {
    share = (F64(dash) / 6.0 + 0.35 * rush * rush * race.time).floor_mod(1.0) * 0.95
    press.stroke(
      shapes.line([along_pipe(vent_x, share), along_pipe(vent_x, share + 0.05)]),
      tint: inks.red,
      width: 2.0 + 3.0 * rush,
    )
  }
}

fn along_pipe(vent_x: F64, share: F64) -> Vector {
  vent = Vector(vent_x, -12.0)
  elbow = Vector(vent.x * 1.05, chamber.y - 8.0)
  shapes.along_curve(chamber, elbow, vent, share)
}

// The bulge is drawn in front of the rubble and swells past it, so that no heap can hide it.
pub fn draw_bulge(press: Press, race: Race) {
  if race.spring.pressure == 0 { return }
  (swell, reach) = (race.spring.fullness(), F64(race.venue.vent_offset) - bulge_margin)
  height = swell * (bulge_rise + race.seabed.height_at(0.0) / 2.0 + 4.0 * (45.0 * race.time).sin())
  press.outlined(dome(height, reach), Tint { pink: 6, blue: 8, yellow: 3 })
  press.fill(dome(height - 16.0, 0.85 * reach), inks.red)
  press.fill(dome(height - 36.0, 0.66 * reach), inks.orange)
  press.fill(dome(height - 62.0, 0.45 * reach), inks.yellow)
}

fn dome(height: F64, reach: F64) -> Path2D {
  shapes.line(List.filled_by(25, i => {
    across = F64(i) / 12.0 - 1.0
    Vector(across * reach, max(0.0, height) * (across * pi / 2.0).cos().abs().pow(0.8))
  }))
}

fn draw_gauge(press: Press, fullness: F64) {
  press.outlined(shapes.circle(Vector {}, 26.0), inks.paper)
  press.stroke(Path2D("M-16-10A19 19 0 0 0 10 16"), tint: inks.player(:blue), width: 3.0)
  press.stroke(Path2D("M14 13A19 19 0 0 0 16-10"), tint: inks.red, width: 6.0)
  press.stroke(shapes.line([Vector {}, Vector.along(4.2 * fullness - 2.1) * 19.0]), width: 4.0)
  press.fill(shapes.circle(Vector {}, 5.0), inks.dark)
}
