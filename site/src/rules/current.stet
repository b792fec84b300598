// The current, which wanders gently and now and then gusts. Both chimneys feel the same one.
import math { pi }

const seconds_between_gusts = 12.0
const gust_seconds = 4.0

// Each race has its own `phase`, and so its own weather.
pub data Current { phase: F64 }

// How hard the water pushes to the right, from -1 to 1.
pub fn Current.strength(self, time: F64) -> F64 {
  direction = (@phase + 2.4 * (time / seconds_between_gusts).floor()).sin()
  0.3 * (0.7 * time + @phase).sin() + (0.7 * gustiness(time)).copysign(direction)
}

// Rises from 0 to 1 and falls back in the course of each gust.
pub fn gustiness(time: F64) -> F64 {
  since_start = time.floor_mod(seconds_between_gusts) - (seconds_between_gusts - gust_seconds)
  (pi * max(0.0, since_start) / gust_seconds).sin().powi(2)
}

test "the current stays in range, and never changes with a jump" (phase: u8, tenths: u16) {
  (current, time) = (Current { phase: F64(phase) }, F64(tenths) / 10.0)
  expect current.strength(time).abs() <= 1.0
  expect current.strength(time).is_near(current.strength(time + 0.1), 0.1)
}

test "no three gusts in a row blow the same way" (phase: u8, first: u8) {
  current = Current { phase: F64(phase) }
  peaks = List.filled_by(3, i => current.strength(10.0 + 12.0 * F64(Int(first) + i)))
  expect peaks.any(peak => peak > 0.39) and peaks.any(peak => peak < -0.39)
}
