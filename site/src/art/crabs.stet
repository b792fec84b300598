// Where each crab is and how it's posed: riding, in a pratfall, or at lunch.
import browser
import math { pi, tau }
import ../rules/crab { Crab }
import ../rules/race { Lunch, Race }
import ../rules/side { Side }
import ../rules/spring
import ../rules/vector { Vector }
import ./crab_figure { Pose }
import ./inks
import ./press { Press }
import ./shapes
import ./submarine { leap_seconds }

// A tumble is a fall, a moment on the crab's back, and a hop home. These are when the first two
// end.
const hits_ground = 0.38
const gets_up = 0.66

data Placement { at: Vector, tilt: F64, pose: Pose }

pub fn draw(press: Press, race: Race, side: Side) {
  Placement { at, tilt, pose } = placement(race, side)
  press.placed(at, tilt: tilt, () => {
    crab_figure.draw(press, side, pose)
    if is_dining(race, side) {
      press.placed(Vector(0.0, 58.0 + 6.0 * pose.lift), () => submarine.draw_sandwich(press))
    }
  })

  if pose.face == :dazed { draw_stars(press, at, race.time) }
}

pub fn is_dining(race: Race, side: Side) -> Bool {
  race.lunch?.winner == side and race.seconds_since_lunch() >= leap_seconds
}

fn placement(race: Race, side: Side) -> Placement {
  crab = race.climbers.of(side).crab
  if race.lunch is some(lunch) and lunch.winner == side { return leaping(race, lunch) }
  if crab.is_clinging() { return alighting(race, side) }
  if crab.is_riding() { return riding(race, side) }
  if crab.pratfall == :cork { corked(race, crab) } else { tumbling(race, crab, side) }
}

fn riding(race: Race, side: Side) -> Placement {
  climber = race.climbers.of(side)
  (crab, top) = (climber.crab, climber.chimney.top())
  if race.spring.seats.has(side) {
    dread = if race.spring.seats == :both(side) { race.spring.fullness() } else { 0.0 }
    rattle = Vector((70.0 * race.time).sin(), 1.0 + (53.0 * race.time).sin()) * (4.0 * dread)
    gaze = Vector(-side.outward, -0.6)
    pose = Pose {
      face: if dread > 0.2 { :alarmed } else { :smug },
      is_sitting: true,
      lift: dread - 0.3,
      gaze,
    }

    return Placement { at: crab.perch(top) + rattle, tilt: top.tilt, pose }
  }

  is_scared = spring.is_blast(race.spring.flow.of(side)) or climber.lean().abs() > 55.0
  pose = Pose {
    face: if is_scared { :alarmed } else if race.lunch is none { :keen } else { :glum },
    stride: 9.0 * crab.offset,
    lift: if is_scared {
      0.6 + 0.4 * (19.0 * race.time).sin()
    } else {
      0.15 * (3.0 * race.time).sin()
    },
    seesaw: 0.7 * crab.offset,
  }

  Placement { at: crab.perch(top), tilt: top.tilt + 0.15 * crab.offset, pose }
}

// A crab whose chimney fell at the last moment still has some way to come down.
fn alighting(race: Race, side: Side) -> Placement {
  (climber, perched) = (race.climbers.of(side), riding(race, side))
  Placement { ..perched, at: perched.at + climber.crab.landing - climber.chimney.top().at }
}

fn flailing(time: F64) -> Pose {
  Pose { face: :alarmed, stride: 30.0 * time, lift: 0.6, seesaw: 0.6 * (22.0 * time).sin() }
}

fn corked(race: Race, crab: Crab) -> Placement {
  progress = crab.flight_progress()
  rise = race.venue.lunch_height + 130.0 - (crab.takeoff.y + crab.landing.y) / 2.0
  somersault(
    arc(crab.takeoff, crab.landing, rise, progress),
    3.0 * tau * progress,
    flailing(race.time),
  )
}

fn tumbling(race: Race, crab: Crab, side: Side) -> Placement {
  progress = crab.flight_progress()
  away = if crab.pratfall == :clobbered {
    side.outward
  } else {
    crab.takeoff.x - F64(race.venue.vent_x(side))
  }

  x = crab.takeoff.x + 70.0.copysign(away)
  (ground, half_turn) = (Vector(x, race.seabed.height_at(x)), pi.copysign(away))
  if progress < hits_ground {
    share = progress / hits_ground
    rise = 30.0 + (crab.takeoff.y - ground.y) / 4.0
    somersault(arc(crab.takeoff, ground, rise, share), 3.0 * half_turn * share, flailing(race.time))
  } else if progress < gets_up {
    somersault(ground, half_turn, Pose { ..flailing(race.time), face: :dazed, lift: -0.4 })
  } else {
    share = (progress - gets_up) / (1.0 - gets_up)
    somersault(arc(ground, crab.landing, 90.0, share), half_turn * (1.0 - share), Pose {
      lift: 1.0,
    })
  }
}

fn leaping(race: Race, lunch: Lunch) -> Placement {
  share = min(1.0, race.seconds_since_lunch() / leap_seconds)
  seat = submarine.basket_at(race) - Vector(0.0, 6.0)
  pose = Pose { face: :delighted, lift: 1.0 + 0.4 * (9.0 * race.time).sin() }
  somersault(arc(lunch.takeoff, seat, 70.0, share), tau.copysign(-lunch.takeoff.x) * share, pose)
}

// A point on a jump that peaks `rise` above the straight line.
fn arc(from: Vector, to: Vector, rise: F64, share: F64) -> Vector {
  from.toward(to, share) + Vector(0.0, 4.0 * rise * share * (1.0 - share))
}

// Turns the crab about its middle, and not about its feet.
fn somersault(at: Vector, tilt: F64, pose: Pose) -> Placement {
  middle = Vector(0.0, 28.0)
  Placement { at: at + middle - middle.turned(tilt), tilt, pose }
}

fn draw_stars(press: Press, above: Vector, time: F64) {
  for star in 0..3 {
    orbit = Vector.along(9.0 * time + F64(star) * tau / 3.0)
    at = above + Vector(34.0 * orbit.x, 16.0 + 7.0 * orbit.y)
    press.outlined(shapes.star(at, Vector(11.0, 11.0), 5, 0.5), inks.yellow)
  }
}
