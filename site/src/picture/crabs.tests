// The picture shows each crab, whatever has befallen it, and the advice that it's given.
import math { pi }
import test_tabs { wait }
import ../art/submarine
import ../helpers/page { FixedSeed, activities, countdown, start_match }
import ../helpers/picture { Picture, coverage, ink_of, life_size }
import ../helpers/watching { Watched, watch }
import ../rules/crab { Shuffle }
import ../rules/side { Side }
import ../rules/vector { Vector }
import ../rules/venue { Venue }
import ../seeds { Seeds }

with test_tabs

test "each crab is drawn on its vent in its own ink, and only the first sitter is told to get up" {
  set_time_limit(3m)
  tab = start_match(life_size(:home))
  wait(countdown)
  picture = Picture(tab, :home)
  tab.key_down("down")
  tab.key_down("s")
  wait(750ms)
  expect picture.patch(-155, 50, 50, 8).count(found => found == [:pink]) > 50
  expect picture.patch(105, 50, 50, 8).count(found => found == [:blue]) > 50

  // The beam has some yellow of its own.
  yellow = Side.all.map(
    side => coverage(picture.patch(Venue.home.vent_x(side) - 65, 108, 130, 28), [:yellow])
  )
  expect yellow[1] > yellow[0] + 15
}

// Which way each arrow of this side's ink points, of those that are level with its crab's eyes.
fn arrows(watched: Watched, side: Side) -> List<Shuffle> {
  (picture, top) = (watched.picture(), watched.twin.race.climbers.of(side).chimney.top().at)
  [Shuffle.left, :right].filter(way => {
    List
      .filled_by(200, i => top + Vector(F64(i - 100), 62.0))
      .any(tail => is_arrow(picture, side, tail, way))
  })
}

// An arrow has a narrow shaft and then a broad head, and the other ink is only in its outline.
fn is_arrow(picture: Picture, side: Side, tail: Vector, way: Shuffle) -> Bool {
  inside = [(4.0, 0.0), (11.0, 0.0), (18.0, 6.0), (18.0, -6.0), (25.0, 0.0)]
  outline = [(0.0, 0.0), (2.0, 6.0), (2.0, -6.0), (14.0, 13.0), (14.0, -13.0), (32.0, 0.0)]
  inside.all(((x, y)) => picture.inks_on(tail + Vector(way.direction * x, y)) == [ink_of(side)])
    and outline.all(((x, y)) => [-1.0, 0.0, 1.0].any(slip => {
      picture.inks_on(tail + Vector(way.direction * x + slip, y - slip)).has(ink_of(side.rival()))
    }))
}

test "each arrow points against its chimney's lean, and goes while its crab sits"
    with Seeds = FixedSeed { seed: 1 } {
  set_time_limit(3m)
  var watched = watch(:home, keys: [:a, :right])
  watched.skip_into_the_race(4.5)
  expect arrows(watched, :pink) == [:right] and arrows(watched, :blue) == [:left]

  watched.press(:s)
  watched.play(0.25)
  expect watched.twin.race.climbers.pink.lean() < -24.0
  expect arrows(watched, :pink) == [] and arrows(watched, :blue) == [:left]
}

// Whether a crab's body is centered here: a shell in its own ink, a pale belly, and two white eyes.
fn is_crab(picture: Picture, side: Side, body: Vector, tilt: F64) -> Bool {
  shell = [(0.0, 10.0), (8.0, 10.0), (19.0, 3.0), (-22.0, 2.0)]
  whites = [(-11.0, -8.0), (11.0, -9.0), (-10.0, 22.5), (10.0, 22.5)]
  shell.all(((x, y)) => picture.inks_on(body + Vector(x, y).turned(tilt)) == [ink_of(side)])
    and whites.count(((x, y)) => picture.inks_on(body + Vector(x, y).turned(tilt)).is_empty()) >= 3
}

test "a fired crab shows in the water above its chimney" with Seeds = FixedSeed { seed: 1 } {
  set_time_limit(3m)
  var watched = watch(:home, keys: [:s, :down])
  watched.skip_into_the_race(1.75)
  picture = watched.picture()
  expect activities(watched.tab) == ["Fired", "Thickening"]

  // In a quarter of a second it has risen to about 3 m, and made three eighths of a turn.
  above = List.filled_by(40, i => Vector(-130.0, 285.0 + F64(i)))
  expect above.any(body => is_crab(picture, :pink, body, 0.75 * pi))
}

test "a crab whose chimney has snapped shows on its back on the ground"
    with Seeds = FixedSeed { seed: 1 } {
  set_time_limit(3m)
  var watched = watch(:home, keys: [:d])
  watched.skip_into_the_race(4.0)
  while watched.twin.race.climbers.pink.crab.is_riding() { watched.play(0.25) }
  watched.play(0.75)
  expect activities(watched.tab) == ["Tumbling", "Rising"]

  x = watched.twin.race.climbers.pink.crab.takeoff.x + 70.0
  expect is_crab(
    watched.picture(),
    :pink,
    Vector(x, watched.twin.race.seabed.height_at(x) + 30.0),
    pi,
  )
}

test "the winner shows in the basket, holding the sandwich" with Seeds = FixedSeed { seed: 1 } {
  set_time_limit(3m)
  var watched = watch(:home, keys: [:down, :s])
  watched.skip_into_the_race(25.0)
  (picture, race) = (watched.picture(), watched.twin.race)
  expect activities(watched.tab) == ["Hungry", "Eating"]

  basket = submarine.basket_at(race)
  expect is_crab(picture, :blue, basket + Vector(0.0, 20.0), 0.0)

  // Until it's won, the sandwich lies too low to reach this.
  (x, y) = (basket.x.to_int_clamped(), basket.y.to_int_clamped())
  expect coverage(picture.patch(x - 25, y + 72, 50, 10), [:yellow]) > 70
}
