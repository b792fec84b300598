// A standing chimney, with the marks that show where it's strong and where it's giving way.
import browser
import ../rules/chimney { Chimney, Joint, stout_width }
import ../rules/vector { Vector }
import ./inks { Tint }
import ./press { Press }
import ./shapes { scatter }

// A ring shows cracks from this much strain.
const cracking_strain = 0.55

pub fn draw_chimney(press: Press, chimney: Chimney) {
  (side, joints) = (chimney.side, chimney.spine())
  outline = strip(chimney, joints, -1.0, 1.0)
  press.fill(outline, inks.player(side))
  press.fill(strip(chimney, joints, -0.7, -0.35), inks.player(side, own: 5))
  press.overprint(strip(chimney, joints, 0.35, 1.0), inks.player(side.rival(), own: 4))
  press.stroke(seams(chimney, joints), width: 1.6)
  press.fill(noodle(chimney, joints), inks.player(side))
  press.stroke(outline)
  press.fill(studs(chimney, joints), inks.yellow)
  draw_cracks(press, chimney, joints)
}

pub fn draw_lip(press: Press, chimney: Chimney) {
  top = chimney.top()
  rim = Path2D("M-40 0H40Q42-8 26-9Q14-11 8-16H-8Q-14-11-26-9Q-42-8-40 0Z")
  press.placed(top.at, tilt: top.tilt, () => press.outlined(rim, inks.player(chimney.side)))
}

// A point on a ring, where `across` runs from -1 at its left edge to 1 at its right.
fn point_on(joint: Joint, width: F64, across: F64, up: F64 = 0.0) -> Vector {
  joint.at + Vector(across * width / 2.0, up).turned(joint.tilt)
}

// A stripe that runs up the whole chimney. Each ring swells in the middle, which makes it knobbly.
fn strip(chimney: Chimney, joints: [Joint], left: F64, right: F64) -> Path2D {
  shapes.polygon(edge(chimney, joints, left) + edge(chimney, joints, right).reversed())
}

fn edge(chimney: Chimney, joints: [Joint], across: F64) -> List<Vector> {
  var points = List<Vector>()
  for i, ring in chimney.rings {
    knob = min(12.0, ring.width - 14.0) * 0.6 * scatter(2 * i + (if across < 0.0 { 1 } else { 0 }))
    points.push(point_on(joints[i], ring.width - 2.0, across))
    points.push(point_on(joints[i], ring.width + knob, across, up: ring.length * 0.6))
  }

  points
}

// The rings that a falling neighbor would break are plain, with no seams or shading.
fn noodle(chimney: Chimney, joints: [Joint]) -> Path2D {
  (left, right) = (edge(chimney, joints, -1.0), edge(chimney, joints, 1.0))
  path = Path2D()
  for i, ring in chimney.rings {
    if not ring.is_noodle() { continue }

    // Each edge has two points for this ring, and then the first of the next.
    (low, high) = (2 * i, min(2 * i + 3, left.size))
    path.add_path(shapes.polygon(left[low..high] + right[low..high].reversed()))
  }

  path
}

fn seams(chimney: Chimney, joints: [Joint]) -> Path2D {
  path = Path2D()
  for i, ring in chimney.rings {
    start = point_on(joints[i], ring.width, 0.4 - 1.1 * scatter(i + 90), up: -1.5)
    path.add_path(shapes.line([start, point_on(joints[i], ring.width, 0.9)]))
  }

  path
}

// Gold studs mark the rings that are stout enough to stop a crack.
fn studs(chimney: Chimney, joints: [Joint]) -> Path2D {
  path = Path2D()
  for i, ring in chimney.rings {
    if ring.width < stout_width { continue }
    for stud in 0..3 {
      across = 0.55 * (F64(stud) + scatter(3 * i + stud)) - 0.82
      path.add_path(
        shapes.circle(point_on(joints[i], ring.width, across, up: ring.length / 2.0), 2.4)
      )
    }
  }

  path
}

fn draw_cracks(press: Press, chimney: Chimney, joints: [Joint]) {
  for i, ring in chimney.rings {
    excess = chimney.strain(ring) - cracking_strain
    if excess <= 0.0 { continue }
    zigzag = List.filled_by(6, n => {
      point_on(
        joints[i],
        ring.width,
        F64(n) * 0.4 - 1.0,
        up: F64(n % 2) * 4.0 + 3.0 * scatter(i + n),
      )
    })

    press.stroke(shapes.line(zigzag), tint: inks.yellow, width: min(5.0, 0.8 + 10.0 * excess))
  }
}
