// The water, the rock beneath it, and the drifting things that show the current.
import browser
import ../play/effects { Effects }
import ../rules/vector { Vector }
import ./inks { Tint }
import ./press { Press, bottom }
import ./shapes { scatter }

pub fn draw_water(press: Press, time: F64) {
  press.fill(press.whole_sheet(), inks.paper)
  press.wash(press.whole_sheet(), Tint { blue: 1 })
  for level in [400.0, 210.0] {
    swell = shapes.landscape(press.corner.x, 0.0, x => {
      level + 16.0 * (x / 95.0 + time * 0.3 + level).sin() + 24.0 * (x / 260.0 - level).sin()
    })

    press.wash(swell, Tint { blue: 1 })
  }

  press.overprint(shapes.landscape(press.corner.x, 0.0, distant_ridge), Tint { blue: 3 })
}

// The ridge is low behind the race, and has old dead chimneys further out.
fn distant_ridge(x: F64) -> F64 {
  remoteness = ((x.abs() - 220.0) / 400.0).clamp(0.0, 1.0)
  spire = max(0.0, (x / 27.0).sin()).powi(4) * (0.6 + 0.4 * (x / 71.0).cos())
  20.0
    + 8.0 * scatter(x.to_int_clamped())
    + remoteness * (95.0 + 25.0 * (x / 90.0).sin() + 150.0 * spire)
}

pub fn draw_bedrock(press: Press) {
  reach = press.corner.x
  press.fill(shapes.landscape(reach, bottom - 5.0, x => 2.0 * (x / 23.0).sin()), Tint {
    pink: 6,
    blue: 8,
    yellow: 3,
  })

  press.fill(shapes.landscape(reach, bottom - 5.0, x => 6.0 * (x / 61.0).sin() - 20.0), inks.dark)
}

// Marine snow rides the current, and is drawn out into streaks by a gust.
pub fn draw_snow(press: Press, effects: Effects, current: F64) {
  flakes = Path2D()
  for flake in 0..(press.corner.x / 14.0).to_int_clamped(0, 200) {
    nearness = 0.5 + scatter(flake + 300)
    x = wrapped(4000.0 * scatter(flake) + effects.drift * nearness, press.corner.x)
    y = (2000.0 * scatter(flake + 600) - 9.0 * nearness * effects.time).floor_mod(press.corner.y)
    tail = Vector(60.0 * current * current.abs() * nearness, 1.0)
    flakes.add_path(shapes.line([Vector(x, y), Vector(x, y) - tail]))
  }

  press.stroke(flakes, tint: Tint { blue: 10 }, width: 2.0)
}

// A few fish swim on regardless, and are swept backward whenever the current is against them.
pub fn draw_fish(press: Press, effects: Effects) {
  for fish in 0..9 {
    heading = if fish < 5 { 1.0 } else { -1.0 }
    swum =
      heading * (30.0 * effects.time - 520.0) + 150.0 * scatter(fish + 40) + 0.6 * effects.drift
    y = 300.0 + 26.0 * F64(fish) + 6.0 * (effects.time + F64(fish)).sin()
    wag = 0.08 * (7.0 * effects.time + F64(fish)).sin()
    press.placed(
      Vector(wrapped(swum, press.corner.x), y),
      tilt: wag,
      stretch: Vector(heading, 1.0),
      () => {
        press.fill(Path2D("M18 0Q4 16-12 2L-22 9V-9L-12-2Q4-16 18 0"), Tint { blue: 5 })
        press.fill(shapes.circle(Vector(9.0, 1.5), 2.6), inks.paper)
      },
    )
  }
}

// Whatever drifts off one side of the sheet comes back on the other.
fn wrapped(x: F64, edge: F64) -> F64 {
  reach = edge + 90.0
  (x + reach).floor_mod(2.0 * reach) - reach
}
