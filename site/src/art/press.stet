// A little printing press. Shapes are drawn on a plate for each ink, in the rules' own coordinates,
// and then the plates are printed over each other, slightly out of register.
import browser
import ../rules/vector { Vector }
import ./inks { Ink, Tint }
import ./plate { Plate }
import ./shapes

// The sheet always shows at least this much of the scene. A wider or taller one shows more sea.
const least_width = 620.0
const room_above_the_line = 190.0
pub const bottom = -150.0

// A sheet that reaches less than this far from the middle has no room for much beside the race.
const least_wide_reach = 480.0

const outline_width = 2.6

pub type Press {
  // The sheet's top right corner in the scene. Its left edge is as far to the left.
  pub readonly corner: Vector,
  scale: F64,
  plates: List<Plate>,
}

// Makes a press for a sheet of this many pixels. It draws back for a higher line.
pub fn Press.new(width: F64, height: F64, lunch_height: F64) -> Press {
  least_height = lunch_height + room_above_the_line - bottom
  scale = min(width / least_width, height / least_height)
  var plates = List<Plate>()
  for ink in Ink.all {
    made = Plate(ink, width, height, scale)
    made.pen.set_transform(
      scale,
      0,
      0,
      -scale,
      (width / 2.0).round(),
      (height + bottom * scale).round(),
    )
    plates.push(made)
  }

  Press { corner: Vector(width / scale / 2.0, bottom + height / scale), scale, plates }
}

pub fn Press.is_wiped(self) -> Bool { @plates.any(plate => plate.is_wiped()) }

pub fn Press.is_narrow(self) -> Bool { @corner.x < least_wide_reach }

pub fn Press.whole_sheet(self) -> Path2D {
  margin = Vector(4.0, 4.0)
  shapes.box(Vector(-@corner.x, bottom) - margin, @corner + margin)
}

// Fills a shape, and hides whatever was there.
pub fn Press.fill(self, shape: Path2D, tint: Tint) {
  for plate in @plates { plate.cover(shape, tint.of(plate.ink)) }
}

// Fills a shape, and lets the other inks show through it.
pub fn Press.overprint(self, shape: Path2D, tint: Tint) {
  for plate in @plates { plate.glaze(shape, tint.of(plate.ink)) }
}

// Overprints with a thin film of ink in place of dots, which is calmer over a large area.
pub fn Press.wash(self, shape: Path2D, tint: Tint) {
  for plate in @plates { plate.wash(shape, tint.of(plate.ink)) }
}

pub fn Press.stroke(self, shape: Path2D, tint: Tint = inks.dark, width: F64 = outline_width) {
  for plate in @plates {
    // Lines are the slowest thing to draw, and a dark one is dark with or without yellow under it.
    if tint == inks.dark and plate.ink == :yellow { continue }
    plate.stroke(shape, tint.of(plate.ink), width)
  }
}

pub fn Press.outlined(self, shape: Path2D, tint: Tint) {
  @fill(shape, tint)
  @stroke(shape)
}

// A thick line that has an outline.
pub fn Press.tube(self, shape: Path2D, tint: Tint, width: F64) {
  @stroke(shape, width: width + 2.0 * outline_width)
  @stroke(shape, tint: tint, width: width)
}

// Runs `draw` with the origin moved to `at`, and turned clockwise by `tilt`.
pub fn Press.placed(
  self,
  at: Vector,
  draw: fn(),
  tilt: F64 = 0.0,
  stretch: Vector = Vector(1.0, 1.0),
) {
  for plate in @plates {
    plate.pen.save()
    plate.pen.translate(at.x, at.y)
    plate.pen.rotate(-tilt)
    plate.pen.scale(stretch.x, stretch.y)
  }

  draw()
  for plate in @plates { plate.pen.restore() }
}

pub fn Press.clear(self) {
  for plate in @plates { plate.clear() }
}

// Copies in what has been drawn on another press of the same size.
pub fn Press.overlay(self, other: Press) {
  for i, plate in @plates { plate.overlay(other.plates[i]) }
}

// A `jolt` of up to 1 knocks the plates further apart.
pub fn Press.print(self, sheet: CanvasRenderingContext2D, jolt: F64) {
  sheet.global_composite_operation = :source_over
  sheet.fill_style = inks.paper_color
  sheet.fill_rect(0, 0, sheet.canvas.width, sheet.canvas.height)
  sheet.global_composite_operation = :multiply
  for plate in @plates {
    plate.roughen(@whole_sheet())
    slip = Vector(plate.ink.slip_x, plate.ink.slip_y) * @scale * (1.0 + 5.0 * jolt)
    sheet.draw_image(plate.pen.canvas, slip.x.round(), slip.y.round())
  }
}
