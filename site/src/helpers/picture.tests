// Reads the picture back from the canvas, by the scene's own coordinates.
import test_tabs { BoundingBox, BrowserTab, TestColor, css }
import ../art/inks { Ink }
import ../rules/chimney { Joint }
import ../rules/side { Side }
import ../rules/vector { Vector }
import ../rules/venue { Venue }
import ./page { Device }

// The canvas at one spring. It reads the latest frame, but has to be made again after a resize.
pub data Picture { tab: BrowserTab, venue: Venue, sheet: BoundingBox }

pub fn Picture.new(tab: BrowserTab, venue: Venue) -> Picture {
  Picture { tab, venue, sheet: tab.bounding_box(css("canvas")) }
}

// The tests keep their own copy of the press's arithmetic, so that a slip there can't move them
// too.
fn Picture.scale(self) -> F64 {
  min(@sheet.width / 620.0, @sheet.height / (@venue.lunch_height + 340.0))
}

// Where a point of the scene is on the canvas, whose corner is the window's.
pub fn Picture.on_sheet(self, point: Vector) -> (F64, F64) {
  (@sheet.width / 2.0 + point.x * @scale(), @sheet.height - (150.0 + point.y) * @scale())
}

// The color at a point of the scene, or `slip` pixels below it.
pub fn Picture.color_at(self, point: Vector, slip: F64 = 0.0) -> TestColor {
  (x, y) = @on_sheet(point)
  @tab.color_at(css("canvas"), x, y + slip)
}

// A window in which a unit of the scene is one pixel. All the readings below need one.
pub fn life_size(venue: Venue) -> Device {
  if venue == :ruins {
    Device { width: 1200, height: 960 }
  } else {
    Device { width: 1000, height: 810 }
  }
}

pub fn resize_to_life_size(tab: BrowserTab, venue: Venue) {
  tab.resize(life_size(venue).width, life_size(venue).height)
}

pub type Hue = pink | blue | hot | dark | pale

// The hue around a point. Averaging evens out the grain and the halftone dots.
pub fn Picture.hue_at(self, x: F64, y: F64) -> Hue {
  expect @scale() == 1.0
  colors = [-2.0, -1.0, 1.0, 2.0].map(slip => @color_at(Vector(x, y), slip: slip))
  (red, green, blue) =
    (colors.sum(it => it.r) / 4, colors.sum(it => it.g) / 4, colors.sum(it => it.b) / 4)
  if red < 120 {
    return if green < 90 { :dark } else { :blue }
  }

  if blue < 90 { :hot } else if green < 170 { :pink } else { :pale }
}

// The inks on one pixel. Each of them takes most of the light out of one channel.
pub fn Picture.inks_at(self, x: Int, y: Int) -> List<Ink> {
  expect @scale() == 1.0
  color = @color_at(Vector(F64(x), F64(y)))
  Ink.all.filter(ink => match ink {
    :yellow => color.b < 90
    :pink => color.g < 100
    :blue => color.r < 120
  })
}

// The inks on the pixel that's nearest to a point.
pub fn Picture.inks_on(self, point: Vector) -> List<Ink> {
  @inks_at(point.x.round().to_int_clamped(), point.y.round().to_int_clamped())
}

// The inks on a hundred pixels that are spread over a box.
pub fn Picture.patch(self, left: Int, low: Int, width: Int, height: Int) -> List<List<Ink>> {
  List.filled_by(100, i => @inks_at(left + width * (i % 10) / 10, low + height * (i / 10) / 10))
}

// The inks along a line that crosses a chimney `up` above this joint.
pub fn Picture.row(self, joint: Joint, up: F64, width: F64) -> List<List<Ink>> {
  List.filled_by((width / 2.0).to_int_clamped(1, 200), i => {
    @inks_on(joint.at + Vector(2.0 * F64(i) - width / 2.0, up).turned(joint.tilt))
  })
}

// All the ground between the chimneys, in steps that are too small to miss a rock.
pub fn Picture.middle_ground(self) -> List<Hue> {
  [6.0, 12.0, 18.0].flat_map(y => List.filled_by(37, i => @hue_at(4.0 * F64(i - 18), y)))
}

// How many of these pixels have all the wanted inks.
pub fn coverage(pixels: [List<Ink>], wanted: [Ink]) -> Int {
  pixels.count(found => wanted.all(ink => found.has(ink)))
}

pub fn ink_of(side: Side) -> Ink {
  if side == :pink { :pink } else { :blue }
}
