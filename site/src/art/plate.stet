// One ink's share of the picture, on a white canvas of its own.
import browser
import math { pi, tau }
import random
import ./inks { Ink, Tone, solid }

const dot_spacing = 4.2
const grain_tile = 380.0
const specks_per_tile = 7000

// `Plate.is_wiped` goes by the pen's having lost this cap. So it mustn't be a new canvas's own,
// which is `:butt`, and nothing may give the pen another.
const pen_cap = CanvasLineCap.round

pub type Plate {
  pub readonly ink: Ink,
  pub readonly pen: CanvasRenderingContext2D,
  // There's one of each of these for every tone. A cover is white between its dots, so it hides
  // what's under it, and a glaze is clear there.
  covers: List<CanvasPattern>,
  glazes: List<CanvasPattern>,
  grain: CanvasPattern,
}

// `scale` is the number of pixels to one unit of the scene.
pub fn Plate.new(ink: Ink, width: F64, height: F64, scale: F64) -> Plate {
  pen = blank_canvas(width, height)
  pen.line_cap = pen_cap
  pen.line_join = :round
  Plate {
    ink,
    pen,
    covers: List.filled_by(solid + 1, tone => screen(ink, tone, scale, "white")),
    glazes: List.filled_by(solid + 1, tone => screen(ink, tone, scale, "transparent")),
    grain: grain(ink, scale),
  }
}

// Whether the browser has taken this canvas away and given it back. It's then blank, its patterns
// are gone, and its pen has forgotten every setting, such as its cap.
pub fn Plate.is_wiped(self) -> Bool {
  // A browser that can't say whether a canvas is away never takes one.
  @pen.line_cap != pen_cap and not (@pen.is_context_lost() catch _ { false })
}

pub fn Plate.cover(self, shape: Path2D, tone: Tone) {
  match tone {
    0 => @pen.fill_style = "white"
    inks.solid => @pen.fill_style = @ink.color
    else => @pen.fill_style = @covers[tone]
  }

  @pen.fill(shape)
}

pub fn Plate.glaze(self, shape: Path2D, tone: Tone) {
  if tone == 0 { return }
  @pen.fill_style = @glazes[tone]
  @pen.fill(shape)
}

pub fn Plate.wash(self, shape: Path2D, tone: Tone) {
  if tone == 0 { return }
  @pen.global_alpha = F64(tone) / F64(solid)
  @cover(shape, solid)
  @pen.global_alpha = 1.0
}

pub fn Plate.stroke(self, shape: Path2D, tone: Tone, width: F64) {
  match tone {
    0 => @pen.stroke_style = "white"
    inks.solid => @pen.stroke_style = @ink.color
    else => @pen.stroke_style = @covers[tone]
  }

  @pen.line_width = width
  @pen.stroke(shape)
}

// Adds the specks where the ink didn't take.
pub fn Plate.roughen(self, area: Path2D) {
  @pen.fill_style = @grain
  @pen.fill(area)
}

pub fn Plate.clear(self) {
  @in_pixels(() => @pen.clear_rect(0, 0, @pen.canvas.width, @pen.canvas.height))
}

pub fn Plate.overlay(self, other: Plate) {
  @in_pixels(() => @pen.draw_image(other.pen.canvas, 0, 0))
}

fn Plate.in_pixels(self, draw: fn()) {
  @pen.save()
  @pen.reset_transform()
  draw()
  @pen.restore()
}

fn screen(ink: Ink, tone: Tone, scale: F64, background: Str) -> CanvasPattern {
  size = max(3.0, (dot_spacing * scale * F64(ink.dots).sqrt()).round())
  radius = if tone == solid { size } else { size * (F64(tone) / F64(solid * ink.dots) / pi).sqrt() }
  tile = blank_canvas(size, size)
  tile.fill_style = background
  tile.fill_rect(0, 0, size, size)
  tile.fill_style = ink.color

  // The dots just outside the tile reach into it.
  cell = size / F64(ink.dots)
  for column in -1..=ink.dots + 1 {
    for row in -1..=ink.dots + 1 {
      if (row - column * ink.step) % ink.dots != 0 { continue }
      fill_dot(tile, F64(column) * cell, F64(row) * cell, radius)
    }
  }

  repeated(tile, scale)
}

fn grain(ink: Ink, scale: F64) -> CanvasPattern {
  size = (grain_tile * scale).ceil()
  tile = blank_canvas(size, size)
  tile.fill_style = "white"
  var rng = random.new(Int(ink))
  for _ in 0..specks_per_tile {
    tile.global_alpha = 0.2 + 0.6 * rng.float()
    fill_dot(
      tile,
      rng.float() * size,
      rng.float() * size,
      (0.35 + 0.75 * rng.float().powi(4)) * scale,
    )
  }

  repeated(tile, scale)
}

fn fill_dot(pen: CanvasRenderingContext2D, x: F64, y: F64, radius: F64) {
  pen.begin_path()
  pen.arc(x, y, radius, 0, tau)
  pen.fill()
}

// The pattern undoes the scene's scale, so that each pixel of the tile lands on one of the plate.
fn repeated(tile: CanvasRenderingContext2D, scale: F64) -> CanvasPattern {
  pattern = tile.create_pattern(tile.canvas, "repeat") else panic("the tile is empty")
  pattern.set_transform(a: 1.0 / scale, d: -1.0 / scale)
  pattern
}

fn blank_canvas(width: F64, height: F64) -> CanvasRenderingContext2D {
  canvas = document.create_element("canvas")
  canvas.width = width
  canvas.height = height
  canvas.get_context("2d") else panic("this browser has no 2D canvas")
}
