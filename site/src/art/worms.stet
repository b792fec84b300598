// The tube worms on each side of the race, and their speech bubbles.
import browser
import ../play/heckles { Hecklers, Remark }
import ../rules/side { Side }
import ../rules/vector { Vector }
import ./inks { Tint }
import ./lettering
import ./press { Press }
import ./shapes

// Each worm's distance outward from the middle of its clump, and its height. The first one speaks.
const clump = [(0.0, 128.0), (40.0, 98.0), (-38.0, 84.0), (72.0, 52.0), (14.0, 46.0), (-66.0, 34.0)]

const letter_size = 17.0
const line_spacing = 27.0

pub fn draw_clump(press: Press, side: Side, hecklers: Hecklers, time: F64, current: F64) {
  outward = side.outward
  is_jeering = hecklers.remark()?.side == side
  for i, (offset, height) in clump {
    phase = 1.7 * F64(i) + outward
    bob = if is_jeering { 5.0 * (11.0 * time + phase).sin() } else { 0.0 }
    sway = 0.22 * current + 0.07 * (1.4 * time + phase).sin() + outward * offset / 400.0
    root = Vector(outward * (clump_distance(press) + offset), -6.0)
    head = root + Vector(sway * height, height + bob)
    draw_tube(press, root, head)
    press.placed(head, tilt: 1.6 * sway, stretch: Vector(-outward, 1.0), () => {
      draw_head(press, gape: if is_jeering { 4.0 + 0.5 * bob } else { 1.0 })
    })
  }
}

fn clump_distance(press: Press) -> F64 { min(465.0, max(310.0, press.corner.x - 100.0)) }

fn draw_tube(press: Press, root: Vector, head: Vector) {
  bend = Vector(root.x, (root.y + head.y) / 2.0)
  points = List.filled_by(6, i => shapes.along_curve(root, bend, head, F64(i) / 5.0))
  press.tube(shapes.line(points), Tint { yellow: 3 }, 16.0)
  for point in [points[1], points[3]] {
    press.stroke(shapes.line([point - Vector(8.0, 0.0), point + Vector(4.0, -1.5)]), width: 1.8)
  }
}

// It faces right, with its plume swept back.
fn draw_head(press: Press, gape: F64 = 1.0) {
  press.outlined(Path2D("M-9 0Q-17 14-17 30L-21 44L-10 39L-8 52L0 42L7 48Q21 22 9 0Z"), inks.red)
  press.outlined(shapes.box(Vector(-13.0, -5.0), Vector(13.0, 3.0), rounding: 3.0), inks.paper)
  for x in [-4.0, 8.0] {
    press.fill(shapes.circle(Vector(x, 26.0), 6.2), inks.paper)
    press.fill(shapes.circle(Vector(x + 1.8, 27.0), 2.8), inks.dark)
  }

  press.fill(shapes.oval(Vector(3.0, 12.0), 5.5, gape), inks.dark)
}

pub fn draw_bubble(press: Press, hecklers: Hecklers) {
  remark = hecklers.remark() else return

  // On a narrow sheet a bubble would hide the race, so the page shows a caption in its place.
  if press.is_narrow() { return }
  outward = remark.side.outward
  size = min(1.0, 0.4 + 6.0 * hecklers.seconds_since_remark)
  at = Vector(outward * (clump_distance(press) - 22.0), 182.0)
  press.placed(
    at,
    tilt: -0.04 * outward,
    stretch: Vector(size, size),
    () => draw_remark(press, remark),
  )
}

// The tip of the bubble's tail is at the origin.
fn draw_remark(press: Press, remark: Remark) {
  reach = (remark.lines.map(line => lettering.width(line, letter_size)).max() else 0.0) / 2.0
  height = line_spacing * F64(remark.lines.size)
  press.outlined(
    Path2D(
      "M0 0L14 22H{reach}q18 0 18 18v{height - 16.0}q0 18-18 18H{-reach}q-18 0-18-18V40q0-18 18-18H-8Z"
    ),
    inks.paper,
  )
  for i, line in remark.lines {
    at = Vector(0.0, 32.0 + height - line_spacing * (F64(i) + 0.5))
    lettering.write(press, line, at, letter_size, inks.player(:blue))
  }
}
