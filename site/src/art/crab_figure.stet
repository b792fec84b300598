// A crab, drawn with its feet at the origin.
import browser
import ../rules/side { Side }
import ../rules/vector { Vector }
import ./inks
import ./press { Press }
import ./shapes

pub table Face | mouth: Str              | eye_radius: F64 | pupil_radius: F64 {
  keen         | "M-6 0Q0-7 6 0"         | 7.0             | 3.2
  smug         | "M-7-2Q4-7 10 2"        | 8.0             | 2.6
  alarmed      | "M-5-6Q0 8 5-6Z"        | 9.0             | 2.0
  dazed        | "M-9-3l4 3 5-4 4 4 5-3" | 7.5             | 0.0
  glum         | "M-6-5Q0 2 6-5"         | 7.0             | 4.0
  delighted    | "M-10 2Q0-17 10 2Z"     | 8.0             | 4.6
}

pub data Pose {
  face: Face = :keen,
  is_sitting: Bool = false,
  // Where the legs are in their cycle, in radians.
  stride: F64 = 0.0,
  // How far both claws are raised, and how much further the left one is than the right.
  lift: F64 = 0.0,
  seesaw: F64 = 0.0,
  gaze: Vector = Vector(0.0, 1.0),
}

pub fn draw(press: Press, side: Side, pose: Pose) {
  shell = inks.player(side)
  body = Vector(0.0, if pose.is_sitting { 11.0 } else { 26.0 })
  draw_halo(press, body, pose)
  press.tube(limbs(body, pose), shell, 3.0)
  for hand in [-1.0, 1.0] {
    pincer = Path2D("M0-3Q-13 2-10 17L-2 9L2 24Q19 9 0-3Z")
    press.placed(
      wrist(body, pose, hand),
      tilt: 0.35 * hand,
      stretch: Vector(hand, 1.0),
      () => press.outlined(pincer, shell),
    )
  }

  squash = if pose.is_sitting { Vector(1.18, 0.85) } else { Vector(1.0, 1.0) }
  press.placed(body, stretch: squash, () => draw_shell(press, side, pose.face))
  for hand in [-1.0, 1.0] {
    press.placed(eye(body, hand), () => draw_eye(press, side, pose))
  }
}

// A margin of bare paper keeps the crab from getting lost in its own smoke.
fn draw_halo(press: Press, body: Vector, pose: Pose) {
  halo = shapes.oval(body + Vector(0.0, 6.0), 35.0, 17.0)
  for hand in [-1.0, 1.0] {
    halo.add_path(shapes.circle(eye(body, hand), 14.0))
    halo.add_path(shapes.oval(wrist(body, pose, hand) + Vector(3.0 * hand, 9.0), 17.0, 19.0))
  }

  press.fill(halo, inks.paper)
}

fn wrist(body: Vector, pose: Pose, hand: F64) -> Vector {
  body + Vector(hand * 38.0, 8.0 + 18.0 * (pose.lift - hand * pose.seesaw))
}

fn eye(body: Vector, hand: F64) -> Vector { body + Vector(hand * 10.0, 27.0) }

fn limbs(body: Vector, pose: Pose) -> Path2D {
  path = Path2D()
  for hand in [-1.0, 1.0] {
    for leg in [0.0, 1.0, 2.0] {
      step = 4.0 * (pose.stride + 2.1 * leg + hand).sin()
      knee = body + Vector(hand * (16.0 + 9.0 * leg), 3.5 * leg - 15.0 + step / 2.0)
      foot = body + Vector(hand * (13.0 + 11.0 * leg) + step, max(0.0, step) - 24.0)
      path.add_path(shapes.line([body, knee, foot]))
    }

    path.add_path(shapes.line([body, body + Vector(hand * 31.0, 1.0), wrist(body, pose, hand)]))
    path.add_path(shapes.line([body + Vector(hand * 6.0, 0.0), eye(body, hand)]))
  }

  path
}

fn draw_shell(press: Press, side: Side, face: Face) {
  shell = Path2D("M-28 3Q-20 16 0 16Q20 16 28 3Q22-14 0-14Q-22-14-28 3Z")
  press.fill(shell, inks.player(side))
  press.fill(Path2D("M-19-8Q0 17 19-8Q0-19-19-8Z"), inks.paper)
  press.stroke(shell)
  press.stroke(Path2D("M-19 6Q-15 10-9 11"), tint: inks.paper, width: 2.2)
  press.placed(Vector(0.0, -3.0), () => press.stroke(Path2D(face.mouth)))
}

fn draw_eye(press: Press, side: Side, pose: Pose) {
  press.outlined(shapes.circle(Vector {}, pose.face.eye_radius), inks.paper)
  press.fill(shapes.circle(pose.gaze * 2.2, pose.face.pupil_radius), inks.dark)
  if pose.face == :dazed { press.stroke(Path2D("M-3-3L3 3M-3 3L3-3")) }
  if pose.face == :smug { press.fill(Path2D("M-7 1Q0 14 7 1Z"), inks.player(side)) }
}
