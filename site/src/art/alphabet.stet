// Hand-drawn capitals, so that the print looks the same whatever fonts a device has.
import ./shapes { scatter }

pub const height = 10.0
const gap = 3.0

// A letter's width, and its strokes as an SVG path with y pointing up.
table glyph(letter: Char) -> (F64, Str) {
  'A'  => (7.0, "M0 0L3.5 10L7 0M1.4 3H5.6")
  'B'  => (6.0, "M0 0V10H2C6.5 10 6.5 5.5 1.5 5.5C7.5 5.5 7.5 0 2 0Z")
  'C'  => (6.5, "M6.5 9C-2 14-2-4 6.5 1")
  'D'  => (6.5, "M0 0V10C8.5 10 8.5 0 0 0")
  'E'  => (5.0, "M5 10H0V0H5M0 5.2H4")
  'F'  => (5.0, "M5 10H0V0M0 5H4")
  'G'  => (7.0, "M6.3 9.2C-2 13.5-2.3-4 7 .8V4.5H4")
  'H'  => (6.0, "M0 0V10M6 0V10M0 5H6")
  'I'  => (0.5, "M.3 0V10")
  'J'  => (4.5, "M4.5 10V3C4.5-1 1-.5 0 1.5")
  'K'  => (6.0, "M0 0V10M5.5 10L.5 5L6 0")
  'L'  => (4.6, "M0 10V0H5")
  'M'  => (8.0, "M0 0L.5 10L4 3.5L7.5 10L8 0")
  'N'  => (6.0, "M0 0V10L6 0V10")
  'O'  => (7.0, "M3.5 10C8.2 10 8.2 0 3.5 0S-1.2 10 3.5 10")
  'P'  => (5.7, "M0 0V10C8 10.5 8 3.5 0 4")
  'Q'  => (7.5, "M3.5 10C8.2 10 8.2 0 3.5 0S-1.2 10 3.5 10M4.5 3L7.5-.5")
  'R'  => (6.0, "M0 0V10C8 10.5 7.5 4 1.5 4.5L6 0")
  'S'  => (5.8, "M5.3 9.3C0 11.5-2 6.5 3 5.2S6-2 0 1")
  'T'  => (6.4, "M-.3 10H6.7M3.2 10V0")
  'U'  => (6.0, "M0 10V3.5C0-1.2 6-1.2 6 3.5V10")
  'V'  => (7.0, "M0 10L3.5 0L7 10")
  'W'  => (10.0, "M0 10L2.3 0L5 7.5L7.7 0L10 10")
  'X'  => (6.0, "M0 0L6 10M0 10L6 0")
  'Y'  => (6.4, "M0 10L3.2 4.5L6.4 10M3.2 4.5V0")
  'Z'  => (6.0, "M0 10H6L0 0H6")
  '1'  => (3.0, "M0 8L2.8 10V0")
  '2'  => (6.0, "M0 8.5C3 12 8 9 4.5 5L0 0H6")
  '3'  => (6.0, "M.3 9.2C6 12 7 5.5 2.3 5.5C8 5.5 7-2.5 0 .8")
  '!'  => (0.8, "M.5 10V4M.5 0V.1")
  '?'  => (5.0, "M0 9C4 12 7.5 7.5 2.5 5V3.8M2.5 0V.1")
  '.'  => (0.0, "M0 0V.1")
  ','  => (0.3, "M.3 .3L-.5-1.8")
  '\'' => (0.3, "M.3 10.5L0 8")
  else => (2.5, "")
}

// `x` is measured from the start of the line, and `bounce` from its baseline.
pub data Letter { strokes: Text, x: F64, bounce: F64 }
pub data Line { letters: List<Letter>, width: F64 }

pub fn set(text: Str) -> Line {
  var letters = List<Letter>(), x = 0.0
  for letter in text.upper_ascii().chars {
    (width, strokes) = glyph(letter)
    letters.push(Letter { strokes, x, bounce: 0.9 * scatter(letters.size + text.size) - 0.45 })
    x += width + gap
  }

  Line { letters, width: x - gap }
}

expect set("Hen").letters.map(letter => letter.x) == [0.0, 9.0, 17.0]
expect set("Hen").width == 23.0
