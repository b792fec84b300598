import browser
import math { tau }
import ../rules/vector { Vector }

pub fn oval(at: Vector, half_width: F64, half_height: F64) -> Path2D {
  path = Path2D()
  path.ellipse(at.x, at.y, half_width, half_height, 0, 0, tau)
  path
}

pub fn circle(at: Vector, radius: F64) -> Path2D { oval(at, radius, radius) }

pub fn box(low: Vector, high: Vector, rounding: F64 = 0.0) -> Path2D {
  path = Path2D()
  path.round_rect(low.x, low.y, high.x - low.x, high.y - low.y, [rounding])
  path
}

pub fn line(points: [Vector]) -> Path2D {
  path = Path2D()
  for point in points { path.line_to(point.x, point.y) }
  path
}

pub fn polygon(points: [Vector]) -> Path2D {
  path = line(points)
  path.close_path()
  path
}

// `waist` is how far out the notches are, as a share of the points.
pub fn star(at: Vector, radii: Vector, points: Size, waist: F64) -> Path2D {
  polygon(List.filled_by(2 * points, i => {
    spoke = Vector.along(F64(i) * tau / F64(2 * points)) * (if i % 2 == 0 { 1.0 } else { waist })
    at + Vector(spoke.x * radii.x, spoke.y * radii.y)
  }))
}

// A point on the curve from `start` to `end` that's pulled toward `bend`.
pub fn along_curve(start: Vector, bend: Vector, end: Vector, share: F64) -> Vector {
  start.toward(bend, share).toward(bend.toward(end, share), share)
}

// The area between `floor` and a skyline, from `-reach` to `reach`.
pub fn landscape(reach: F64, floor: F64, height_at: fn(F64) -> F64) -> Path2D {
  step = 10.0
  steps = (reach / step).ceil().to_int_clamped(0, 1000) + 1
  path = Path2D()
  path.move_to(-F64(steps) * step, floor)
  for i in -steps..=steps { path.line_to(F64(i) * step, height_at(F64(i) * step)) }
  path.line_to(F64(steps) * step, floor)
  path
}

// A number from 0 to 1 that looks random, but is always the same for the same `n`.
pub fn scatter(n: Int) -> F64 { ((F64(n) * 12.9898).sin() * 43758.5453).floor_mod(1.0) }
