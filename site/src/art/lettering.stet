import browser
import ../rules/vector { Vector }
import ./alphabet
import ./inks { Tint }
import ./press { Press }

pub fn width(text: Str, size: F64) -> F64 { alphabet.set(text).width * size / alphabet.height }

// Writes plain letters that are `size` high, centered on `at`.
pub fn write(press: Press, text: Str, at: Vector, size: F64, tint: Tint) {
  press.stroke(strokes(text, at, size), tint: tint, width: size * 0.17)
}

// The same, in fat letters that have an outline.
pub fn shout(press: Press, text: Str, at: Vector, size: F64, tint: Tint) {
  press.tube(strokes(text, at, size), tint, size * 0.22)
}

fn strokes(text: Str, at: Vector, size: F64) -> Path2D {
  (line, scale, path) = (alphabet.set(text), size / alphabet.height, Path2D())
  for letter in line.letters {
    corner = at + Vector(letter.x - line.width / 2.0, letter.bounce - alphabet.height / 2.0) * scale
    path.add_path(Path2D(letter.strokes), a: scale, d: scale, e: corner.x, f: corner.y)
  }

  path
}
