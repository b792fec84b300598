// The water, and the rock beneath it.
import browser
import ./inks { Tint }
import ./press { Press, bottom }
import ./shapes { scatter }

pub fn draw_water(press: Press, time: F64) {
  press.fill(press.whole_sheet(), inks.paper)
  press.wash(press.whole_sheet(), Tint { blue: 1 })
  for level in [400.0, 210.0] {
    swell = shapes.landscape(press.corner.x, 0.0, x => {
      level + 16.0 * (x / 95.0 + time * 0.3 + level).sin() + 24.0 * (x / 260.0 - level).sin()
    })

    press.wash(swell, Tint { blue: 1 })
  }

  press.overprint(shapes.landscape(press.corner.x, 0.0, distant_ridge), Tint { blue: 3 })
}

// The ridge is low behind the race, and has old dead chimneys further out.
fn distant_ridge(x: F64) -> F64 {
  remoteness = ((x.abs() - 220.0) / 400.0).clamp(0.0, 1.0)
  spire = max(0.0, (x / 27.0).sin()).powi(4) * (0.6 + 0.4 * (x / 71.0).cos())
  20.0
    + 8.0 * scatter(x.to_int_clamped())
    + remoteness * (95.0 + 25.0 * (x / 90.0).sin() + 150.0 * spire)
}

pub fn draw_bedrock(press: Press) {
  reach = press.corner.x
  press.fill(shapes.landscape(reach, bottom - 5.0, x => 2.0 * (x / 23.0).sin()), Tint {
    pink: 6,
    blue: 8,
    yellow: 3,
  })

  press.fill(shapes.landscape(reach, bottom - 5.0, x => 6.0 * (x / 61.0).sin() - 20.0), inks.dark)
}
