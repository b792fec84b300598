// Everything is printed in three inks. There's no black: that's pink on top of blue.
import ../rules/side { Side }

// Each ink's plate slips a little from where it should be. Its halftone screen is a square tile of
// `dots` dots, each `step` rows on from the last, which gives every ink its own screen angle.
pub table Ink | color: Str | slip_x: F64 | slip_y: F64 | dots: Int | step: Int {
  yellow      | "#ffdf2b"  | 2.2         | -1.4        | 5         | 3
  pink        | "#ff4fa7"  | -1.0        | -0.6        | 5         | 2
  blue        | "#0b8be0"  | 0.7         | 0.5         | 2         | 1
}

pub const paper_color = "#fbf5e4"

// How much of the paper an ink covers, in tenths.
pub const solid = 10
pub type Tone = Int where 0 <= it <= solid

pub fn tone(share: F64) -> Tone { (share * F64(solid)).round().to_int_clamped(0, solid) }

pub data Tint { yellow: Tone = 0, pink: Tone = 0, blue: Tone = 0 }

pub fn Tint.of(self, ink: Ink) -> Tone {
  match ink {
    :yellow => @yellow
    :pink => @pink
    :blue => @blue
  }
}

pub const paper = Tint {}
pub const dark = Tint { pink: solid, blue: solid }
pub const yellow = Tint { yellow: solid }
pub const orange = Tint { yellow: solid, pink: 4 }
pub const red = Tint { yellow: solid, pink: solid }
pub const green = Tint { yellow: solid, blue: 7 }

// A player's own ink, shaded with some of the rival's.
pub fn player(side: Side, own: Tone = solid, shade: Tone = 0) -> Tint {
  if side == :pink { Tint { pink: own, blue: shade } } else { Tint { blue: own, pink: shade } }
}
