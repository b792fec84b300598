// These read the picture back from the canvas.
import math { pi }
import test_tabs { css, wait }
import ./art/alphabet
import ./art/inks { Ink }
import ./art/submarine
import ./helpers/page {
  Device, FixedSeed, activities, countdown, finish_race, heights, small_phone, start_match,
}
import ./helpers/picture { Hue, Picture, coverage, ink_of, life_size, resize_to_life_size }
import ./helpers/watching { Watched, watch }
import ./play/controls { Key }
import ./rules/chimney { Chimney, Joint }
import ./rules/crab { Shuffle }
import ./rules/seabed { Rubble, Seabed }
import ./rules/side { Side }
import ./rules/vector { Vector }
import ./rules/venue { Venue }
import ./seeds { Seeds }

with test_tabs

fn pipes(picture: Picture) -> (Hue, Hue) {
  (picture.hue_at(-129.0, -22.0), picture.hue_at(129.0, -22.0))
}

test "the picture shows where the water goes: up both pipes, up one, or into the bulge" {
  set_time_limit(3m)
  tab = start_match(life_size(:home))
  wait(countdown)
  picture = Picture(tab, :home)
  wait(500ms)
  expect pipes(picture) == (Hue.hot, Hue.hot)
  tab.key_down("s")
  wait(500ms)
  expect pipes(picture) == (Hue.dark, Hue.hot) and picture.hue_at(0.0, 50.0) == :pale
  tab.key_down("down")
  wait(1250ms)
  expect pipes(picture) == (Hue.dark, Hue.dark) and picture.hue_at(0.0, 50.0) == :hot
}

test "each chimney is in its own ink, and only the open one is drawn taller" {
  set_time_limit(3m)
  tab = start_match(life_size(:home))
  wait(countdown)
  picture = Picture(tab, :home)
  tab.key_down("down")
  wait(2250ms)
  expect picture.hue_at(-128.0, 30.0) == :pink and picture.hue_at(132.0, 17.0) == :blue
  across = List.filled_by(13, i => 8.0 * F64(i - 6))
  expect across.any(x => picture.hue_at(x - 130.0, 112.0) == :pink)
  expect across.count(x => picture.hue_at(x + 130.0, 112.0) == :pale) == 13
}

// All the ground between the chimneys, in steps that are too small to miss a rock.
fn middle_ground(picture: Picture) -> List<Hue> {
  [6.0, 12.0, 18.0].flat_map(y => List.filled_by(37, i => picture.hue_at(4.0 * F64(i - 18), y)))
}

test "rubble stays in the picture through a resize, and a new race has a clear seabed" {
  set_time_limit(3m)
  tab = start_match(life_size(:home))
  wait(countdown)
  picture = Picture(tab, :home)
  bare = middle_ground(picture)
  tab.key_down("d")
  tab.key_down("left")
  wait(11s)
  strewn = middle_ground(picture)
  expect strewn.has(:pink) and strewn.has(:blue) and bare.all(hue => hue == :pale)

  for width in [700, 1000] {
    tab.resize(width, 810)
    wait(500ms)
  }

  expect middle_ground(picture) == strewn

  for button in ["Pause", "Quit", "Two players"] { tab.click(button) }
  wait(500ms)
  expect middle_ground(picture) == bare
}

// Which of a chimney's lowest rings have yellow in the middle. They have to be nearly upright.
fn yellowed_rings(picture: Picture, side: Side, rings: [Int]) -> List<Int> {
  rings.filter(ring => {
    across = List.filled_by(11, i => (2 * i - 10, 7))
    upward = List.filled_by(5, i => (0, 2 + i))
    (across + upward).any(
      ((x, y)) => picture.inks_at(Venue.home.vent_x(side) + x, 12 * ring + y).has(:yellow)
    )
  })
}

test "a ring gets its gold studs when sitting has made it stout, and no sooner" {
  set_time_limit(3m)
  tab = start_match(Device { ..life_size(:home), is_calm: true })
  wait(countdown)
  picture = Picture(tab, :home)
  wait(3s)

  // Pink leans away, so that its noodles miss blue.
  tab.key_down("a")
  tab.key_down("down")

  // Sitting adds 2.6 a second, and 46 is stout. Ring 2 starts at 41.5, and those above at about 30.
  rings = [1, 2, 3, 4, 5]
  wait(1500ms)
  expect yellowed_rings(picture, :blue, rings) == [1]
  wait(500ms)
  expect yellowed_rings(picture, :blue, rings) == [1, 2]
  wait(5500ms)
  expect yellowed_rings(picture, :blue, rings) == rings
}

test "yellow cracks give a second's warning of a snap, and a sound chimney has none" {
  set_time_limit(3m)
  tab = start_match(life_size(:home))
  wait(countdown)
  picture = Picture(tab, :home)
  tab.key_down("right")
  wait(2s)

  // These rings are too thin to have studs.
  var cracked_frames = List<Bool>()
  while activities(tab) == ["Rising", "Rising"] {
    expect yellowed_rings(picture, :pink, [3, 4]).is_empty()
    cracked_frames.push(not yellowed_rings(picture, :blue, [3, 4]).is_empty())
    wait(250ms)
  }

  expect activities(tab) == ["Rising", "Tumbling"]
  expect cracked_frames is [false, false, .., true, true, true, true]
}

// How many level blue lines, of ten pixels or more, cross a few columns of open water.
fn streak_count(picture: Picture) -> Int {
  [-470, -420, -370, 370, 420, 470].sum(x => {
    List.filled_by(190, i => 270 + 2 * i).count(y => {
      [-1, 1].any(
        way => List.filled_by(10, i => x + way * i).all(at => picture.inks_at(at, y) == [:blue])
      )
    })
  })
}

test "the water is streaked in a gust, and not before it" {
  set_time_limit(3m)
  tab = start_match(life_size(:home))
  wait(countdown)
  picture = Picture(tab, :home)
  wait(7s)
  expect streak_count(picture) == 0
  wait(3s)
  expect streak_count(picture) >= 2
}

// The inks on a hundred pixels that are spread over the water above a young chimney's crab.
fn plume(picture: Picture, side: Side) -> List<List<Ink>> {
  List.filled_by(
    100,
    i => picture.inks_at(Venue.home.vent_x(side) - 32 + 7 * (i % 10), 150 + 5 * (i / 10)),
  )
}

test "each open vent smokes in its own ink, printed over the others" {
  set_time_limit(3m)
  tab = start_match(life_size(:home))
  wait(countdown)
  picture = Picture(tab, :home)
  wait(2s)
  (pink, blue) = (plume(picture, :pink), plume(picture, :blue))
  expect coverage(pink, [:pink]) > coverage(pink, [:blue]) + 15
  expect coverage(blue, [:blue]) > coverage(blue, [:pink]) + 15

  // Soot is both inks on one spot. The yellow dots of the submarine's beam show through the smoke.
  expect coverage(pink + blue, [:pink, :blue]) > 20
  expect coverage(pink, [:pink, :yellow]) > 0 and coverage(blue, [:blue, :yellow]) > 0

  tab.key_down("s")
  wait(2s)
  expect coverage(plume(picture, :pink), [:pink]) == 0
}

test "the dashed line is at the height of lunch, in inks that are grainy and out of register" {
  set_time_limit(3m)
  tab = start_match(life_size(:home))
  wait(countdown)
  picture = Picture(tab, :home)
  column = List.filled_by(30, i => 455 + i).filter(y => picture.inks_at(170, y).has(:pink))
  expect not column.is_empty() and column.all(y => (y - 470).abs() <= 3)

  // A red dash is pink over yellow, and each of those sticks out at one end.
  dash =
    List.filled_by(21, i => picture.inks_at(160 + i, 471)).filter(found => not found.is_empty())
  expect dash is [[:pink], .., [:yellow]] and coverage(dash, [:pink, :yellow]) >= 6

  // The bedrock is solid pink and blue, but for the specks where an ink didn't take.
  bedrock = List.filled_by(400, i => picture.inks_at(250 + i % 200, -60 - 10 * (i / 200)))
  expect 360 < coverage(bedrock, [:pink, :blue]) < 400
}

test "each crab is drawn on its vent in its own ink, and only the first sitter is told to get up" {
  set_time_limit(3m)
  tab = start_match(life_size(:home))
  wait(countdown)
  picture = Picture(tab, :home)
  tab.key_down("down")
  tab.key_down("s")
  wait(750ms)
  expect picture.patch(-155, 50, 50, 8).count(found => found == [:pink]) > 50
  expect picture.patch(105, 50, 50, 8).count(found => found == [:blue]) > 50

  // The beam has some yellow of its own.
  yellow = Side.all.map(
    side => coverage(picture.patch(Venue.home.vent_x(side) - 65, 108, 130, 28), [:yellow])
  )
  expect yellow[1] > yellow[0] + 15
}

test "the submarine dangles its sandwich, and the worms heckle from a bubble" {
  set_time_limit(3m)
  tab = start_match(life_size(:home))
  wait(countdown)
  picture = Picture(tab, :home)
  expect picture.hue_at(5.0, 615.0) == :hot
  expect coverage(picture.patch(-20, 490, 40, 12), [:yellow]) > 70
  expect coverage(picture.patch(-430, 125, 60, 40), [:pink, :yellow]) > 15

  silence = coverage(picture.patch(-430, 220, 100, 45), [:blue])
  tab.key_down("s")
  wait(500ms)
  expect coverage(picture.patch(-430, 220, 100, 45), [:blue]) > silence + 10
}

fn is_mostly(pixels: [List<Ink>], side: Side) -> Bool {
  2 * pixels.count(found => found == [ink_of(side)]) > pixels.size
}

// Names each part of a chimney that can't be seen where it should be.
fn hidden_parts(picture: Picture, chimney: Chimney) -> List<Text> {
  var hidden = List<Text>()
  if not is_mostly(picture.row(chimney.top(), -4.0, 60.0), chimney.side) { hidden.push("the lip") }

  // The lip covers up to three rings.
  for i, joint in chimney.spine()[..max(0, chimney.rings.size - 3)] {
    ring = chimney.rings[i]
    if chimney.strain(ring) > 0.55 {
      // A crack begins as a hairline, which is too faint to read.
      if chimney.strain(ring) > 0.7 and not is_cracked(picture, joint, ring.width) {
        hidden.push("ring {i}'s crack")
      }

      continue
    }

    // Any rock would bring the other ink, if only in its outline.
    middle = picture.row(joint, 6.0, 0.3 * ring.width)
    (own, other) = (ink_of(chimney.side), ink_of(chimney.side.rival()))
    if coverage(middle, [own]) == 0 or coverage(middle, [other]) > 0 { hidden.push("ring {i}") }
    if ring.width >= 46.0 and yellow_spots(picture.row(joint, 7.0, 0.9 * ring.width)) < 2 {
      hidden.push("ring {i}'s studs")
    }
  }

  hidden
}

// Whether yellow zigzags across nearly all of a ring.
fn is_cracked(picture: Picture, joint: Joint, width: F64) -> Bool {
  rows = List.filled_by(9, up => picture.row(joint, F64(up), 0.8 * width))
  columns = List.filled_by(rows[0].size, i => rows.any(pixels => pixels[i].has(:yellow)))
  5 * columns.count(is_yellow => is_yellow) >= 4 * columns.size
}

// A ring has three studs, but two of them can touch.
fn yellow_spots(pixels: [List<Ink>]) -> Int {
  is_yellow = pixels.map(found => found.has(:yellow))
  List
    .filled_by(pixels.size, i => is_yellow[i] and (i == 0 or not is_yellow[i - 1]))
    .count(it => it)
}

fn shows(picture: Picture, piece: Rubble) -> Bool {
  side = piece.side else panic("there's no old rubble at Home")
  picture.inks_at(piece.x, piece.y) == [ink_of(side)]
}

test "a chimney shows in front of the rocks that are heaped over it, and they show on both sides"
    with Seeds = FixedSeed { seed: 90 } {
  set_time_limit(5m)
  var watched = watch(:home, keys: [:a])
  watched.skip_into_the_race(73.0)
  (picture, race) = (watched.picture(), watched.twin.race)
  (pink, rubble) = (race.climbers.pink, race.seabed.rubble)
  over_the_vent = rubble.filter(piece => piece.side == :blue and (piece.x + 130).abs() < 40)
  expect over_the_vent.any(piece => F64(piece.y) > pink.height())
  expect hidden_parts(picture, pink.chimney) == []

  // These are clear of both chimneys' skirts. Some lie under others.
  to_the_left = rubble.filter(piece => -310 < piece.x < -260)
  to_the_right = rubble.filter(piece => -10 < piece.x < 50 and piece.y > 25)
  for beside in [to_the_left, to_the_right] {
    expect beside.count(piece => shows(picture, piece)) >= 3
  }
}

test "whichever way the rubble has fallen, each chimney shows with its lip, cracks and studs"
    with Seeds = FixedSeed { seed: 7 } {
  set_time_limit(5m)
  (pink, blue) = each((Key.a, Key.down), (Key.s, Key.left), (Key.d, Key.left))
  var watched = watch(:home, keys: [pink, blue])
  watched.skip_into_the_race(34.0)
  for _ in 0..3 {
    while watched.is_commotion() { watched.play(0.25) }
    for side in Side.all {
      expect hidden_parts(watched.picture(), watched.twin.race.climbers.of(side).chimney) == []
    }

    watched.play(2.0)
  }
}

// Which way each arrow of this side's ink points, of those that are level with its crab's eyes.
fn arrows(watched: Watched, side: Side) -> List<Shuffle> {
  (picture, top) = (watched.picture(), watched.twin.race.climbers.of(side).chimney.top().at)
  [Shuffle.left, :right].filter(way => {
    List
      .filled_by(200, i => top + Vector(F64(i - 100), 62.0))
      .any(tail => is_arrow(picture, side, tail, way))
  })
}

// An arrow has a narrow shaft and then a broad head, and the other ink is only in its outline.
fn is_arrow(picture: Picture, side: Side, tail: Vector, way: Shuffle) -> Bool {
  inside = [(4.0, 0.0), (11.0, 0.0), (18.0, 6.0), (18.0, -6.0), (25.0, 0.0)]
  outline = [(0.0, 0.0), (2.0, 6.0), (2.0, -6.0), (14.0, 13.0), (14.0, -13.0), (32.0, 0.0)]
  inside.all(((x, y)) => picture.inks_on(tail + Vector(way.direction * x, y)) == [ink_of(side)])
    and outline.all(((x, y)) => [-1.0, 0.0, 1.0].any(slip => {
      picture.inks_on(tail + Vector(way.direction * x + slip, y - slip)).has(ink_of(side.rival()))
    }))
}

test "each arrow points against its chimney's lean, and goes while its crab sits"
    with Seeds = FixedSeed { seed: 1 } {
  set_time_limit(3m)
  var watched = watch(:home, keys: [:a, :right])
  watched.skip_into_the_race(4.5)
  expect arrows(watched, :pink) == [:right] and arrows(watched, :blue) == [:left]

  watched.press(:s)
  watched.play(0.25)
  expect watched.twin.race.climbers.pink.lean() < -24.0
  expect arrows(watched, :pink) == [] and arrows(watched, :blue) == [:left]
}

// Whether a crab's body is centered here: a shell in its own ink, a pale belly, and two white eyes.
fn is_crab(picture: Picture, side: Side, body: Vector, tilt: F64) -> Bool {
  shell = [(0.0, 10.0), (8.0, 10.0), (19.0, 3.0), (-22.0, 2.0)]
  whites = [(-11.0, -8.0), (11.0, -9.0), (-10.0, 22.5), (10.0, 22.5)]
  shell.all(((x, y)) => picture.inks_on(body + Vector(x, y).turned(tilt)) == [ink_of(side)])
    and whites.count(((x, y)) => picture.inks_on(body + Vector(x, y).turned(tilt)).is_empty()) >= 3
}

test "a fired crab shows in the water above its chimney" with Seeds = FixedSeed { seed: 1 } {
  set_time_limit(3m)
  var watched = watch(:home, keys: [:s, :down])
  watched.skip_into_the_race(1.75)
  picture = watched.picture()
  expect activities(watched.tab) == ["Fired", "Thickening"]

  // In a quarter of a second it has risen to about 3 m, and made three eighths of a turn.
  above = List.filled_by(40, i => Vector(-130.0, 285.0 + F64(i)))
  expect above.any(body => is_crab(picture, :pink, body, 0.75 * pi))
}

test "a crab whose chimney has snapped shows on its back on the ground"
    with Seeds = FixedSeed { seed: 1 } {
  set_time_limit(3m)
  var watched = watch(:home, keys: [:d])
  watched.skip_into_the_race(4.0)
  while watched.twin.race.climbers.pink.crab.is_riding() { watched.play(0.25) }
  watched.play(0.75)
  expect activities(watched.tab) == ["Tumbling", "Rising"]

  x = watched.twin.race.climbers.pink.crab.takeoff.x + 70.0
  expect is_crab(
    watched.picture(),
    :pink,
    Vector(x, watched.twin.race.seabed.height_at(x) + 30.0),
    pi,
  )
}

test "the winner shows in the basket, holding the sandwich" with Seeds = FixedSeed { seed: 1 } {
  set_time_limit(3m)
  var watched = watch(:home, keys: [:down, :s])
  watched.skip_into_the_race(25.0)
  (picture, race) = (watched.picture(), watched.twin.race)
  expect activities(watched.tab) == ["Hungry", "Eating"]

  basket = submarine.basket_at(race)
  expect is_crab(picture, :blue, basket + Vector(0.0, 20.0), 0.0)

  // Until it's won, the sandwich lies too low to reach this.
  (x, y) = (basket.x.to_int_clamped(), basket.y.to_int_clamped())
  expect coverage(picture.patch(x - 25, y + 72, 50, 10), [:yellow]) > 70
}

test "a noodle is drawn plain until sitting has made it thick enough to take a blow"
    with Seeds = FixedSeed { seed: 1 } {
  set_time_limit(3m)
  var watched = watch(:home, keys: [:down])
  watched.skip_into_the_race(1.75)
  expect plain_rings(watched) == [4, 5, 6, 7]

  // A blast lays down rings of 18.4 to 21.6, sitting adds 2.6 a second, and 25 is enough.
  watched.release(:down)
  watched.press(:s)
  watched.play(1.25)
  expect plain_rings(watched) == [4, 5, 6, 7]
  watched.play(1.75)
  expect plain_rings(watched) == []
}

// Which of pink's rings, from 4 to 7, are solid ink but for the grain. Others have a highlight.
fn plain_rings(watched: Watched) -> List<Int> {
  (picture, joints) = (watched.picture(), watched.twin.race.climbers.pink.chimney.spine())
  [4, 5, 6, 7].filter(i => {
    inside = [4.0, 5.0, 6.0, 7.0, 8.0, 9.0].flat_map(
      up => within_outline(picture.row(joints[i], up, 50.0))
    )
    10 * coverage(inside, [:pink]) > 9 * inside.size
  })
}

fn within_outline(pixels: [List<Ink>]) -> List<List<Ink>> {
  first = pixels.find_where(found => found.has(:pink)) else panic("there's no chimney here")
  last = pixels.find_last_where(found => found.has(:pink)) else first
  pixels[first..=last]
}

// The old rocks whose middles aren't behind a young chimney, or under a later rock.
fn exposed(rubble: [Rubble]) -> List<Rubble> {
  List
    .filled_by(rubble.size, i => i)
    .filter(i => {
      (rubble[i].x.abs() - 130).abs() > 60 and not rubble[i + 1..].any(later => {
        (later.x - rubble[i].x).abs() < 30 and (later.y - rubble[i].y).abs() < 12
      })
    })
    .map(i => rubble[i])
}

fn is_old_stone(picture: Picture, piece: Rubble) -> Bool {
  middle = List.filled_by(9, i => picture.inks_at(piece.x + i - 4, piece.y + 1))
  coverage(middle, [:yellow]) >= 7 and coverage(middle, [:pink]) == 0
}

// The inks along the foot of the Ruins.
fn ruined_ground(picture: Picture) -> List<List<Ink>> {
  [3, 12].flat_map(y => List.filled_by(140, i => picture.inks_at(5 * i - 350, y)))
}

test "the Ruins shows all its old rubble and no other, and Home is bare again after it"
    with Seeds = FixedSeed { seed: 1 } {
  set_time_limit(10m)
  var watched = watch(:home)
  watched.finish_a_short_race()
  expect 0 < watched.twin.race.seabed.rubble.size < 44
  watched.pick(:ruins, [])
  watched.play(0.25)
  resize_to_life_size(watched.tab, :ruins)
  watched.play(0.5)

  (tab, picture) = (watched.tab, watched.picture())
  old_rocks = exposed(watched.twin.race.seabed.rubble)
  expect watched.twin.count() > 0 and old_rocks.size == 6
  expect old_rocks.filter(piece => not is_old_stone(picture, piece)) == []
  expect heights(tab) == ["0.3 of 6.2 m", "0.3 of 6.2 m"]
  column = List.filled_by(200, i => 455 + i).filter(y => picture.inks_at(170, y).has(:pink))
  expect column.last() is some(618..=623)

  for key in [Key.s, :down] { watched.press(key) }
  watched.skip(43.0)
  watched.pick(:home, [])
  resize_to_life_size(watched.tab, :home)
  watched.play(0.5)
  home = watched.picture()
  expect middle_ground(home).all(hue => hue == :pale)
  expect home.inks_at(170, 471).has(:pink) and heights(tab)[0] == "0.3 of 4.7 m"
}

test "the rocks of one race don't show in the next, though the window keeps its size"
    with Seeds = FixedSeed { seed: 1 } {
  set_time_limit(10m)
  var watched = watch(:home)
  watched.finish_a_short_race()
  resize_to_life_size(watched.tab, :ruins)
  watched.play(0.25)
  watched.pick(:ruins, [])
  watched.play(0.25)
  at_first = ruined_ground(watched.picture())

  // A resize prints everything afresh.
  watched.skip(0.5)
  expect ruined_ground(watched.picture()) == at_first
}

test "at the Narrows each chimney is over its own pipe, and the bulge hides no crab or lip"
    with Seeds = FixedSeed { seed: 1 } {
  set_time_limit(10m)
  var watched = watch(:narrows, keys: [:s, :down])
  watched.skip(1.0)
  (tab, picture) = (watched.tab, watched.picture())
  expect [-99.0, 99.0].all(x => picture.hue_at(x, -22.0) == :hot)
    and pipes(picture) == (Hue.dark, Hue.dark)
  expect picture.hue_at(-98.0, 30.0) == :pink and picture.hue_at(102.0, 30.0) == :blue

  // The second wait ends a twentieth of a second before the cork.
  watched.skip(2.25)
  tab.set_frame_rate(5)
  watched.play(0.2)
  expect watched.twin.race.spring.fullness() > 0.95 and picture.hue_at(0.0, 90.0) == :hot
  expect activities(tab) == ["Thickening", "Thickening"]
  for side in Side.all {
    // A sitter's legs hang over its lip. Neither has any yellow, and all of the bulge does.
    lip = picture.row(watched.twin.race.climbers.of(side).chimney.top(), -4.0, 70.0)
    expect coverage(lip, [:yellow]) == 0 and coverage(lip, [ink_of(side)]) >= 30

    shell = picture.patch(Venue.narrows.vent_x(side) - 25, 54, 50, 6)
    expect shell.count(found => found == [ink_of(side)]) > 40
  }
}

// Whether the countdown has this name over it, going by the upright stems of its letters, which
// are solid yellow but for the grain.
fn is_named(picture: Picture, name: Str) -> Bool {
  line = alphabet.set(name)
  middle = Vector(0.0, 395.0)

  // A short name mustn't pass for the middle of a longer one.
  margin = List.filled_by(50, i => middle - Vector(2.3 * line.width + 14.0 + F64(i), 0.0))
  is_yellow = margin.map(point => picture.inks_on(point) == [:yellow])
  if is_yellow.chunks(5).any(run => not run.has(false)) { return false }
  line.letters.filter(letter => letter.strokes.starts_with("M0 0V10")).all(letter => {
    List
        .filled_by(33, i => Vector(letter.x - line.width / 2.0, F64(i - 16) / 4.0) * 4.6)
        .count(point => picture.inks_on(middle + point) == [:yellow])
      >= 8
  })
}

test "the countdown names its spring, and the name goes once the race is on"
    with Seeds = FixedSeed { seed: 1 } {
  set_time_limit(10m)
  venue = each(Venue.all)
  var watched = watch(venue)
  watched.skip(0.5)
  expect watched.twin.count() > 0
  expect Venue.all.filter(named => is_named(watched.picture(), named.title)) == [venue]
  watched.skip(2.5)
  expect not is_named(watched.picture(), venue.title)
}

// The mean color of the water beside the race, within what the narrowest window shows.
fn surroundings(venue: Venue) -> List<Int> {
  var watched = watch(venue)
  watched.tab.resize(320, 480)
  watched.play(0.25)
  colors = List.filled_by(100, i => {
    watched.tab.color_at(css("canvas"), F64(20 + 4 * (i % 10)), F64(50 + 9 * (i / 10)))
  })

  [colors.sum(it => it.r), colors.sum(it => it.g), colors.sum(it => it.b)].map(sum => sum / 100)
}

test "each spring looks unlike every other, even on a phone" with Seeds = FixedSeed { seed: 1 } {
  set_time_limit(10m)
  looks = Venue.all.map(surroundings)
  for i, look in looks {
    for other in looks[..i] { expect [0, 1, 2].sum(n => (look[n] - other[n]).abs()) > 45 }
  }
}

// What the picture says of the tide, and whether the feed and both pipes are drawn fat.
fn tide_shown(picture: Picture) -> (Text, Bool) {
  triangle = picture.patch(-250, 591, 20, 8)
  is_warning = coverage(triangle, [:yellow]) > 80 and coverage(triangle, [:pink]) < 20
  is_surging = coverage(picture.patch(-240, 617, 40, 14), [:yellow, :pink]) > 80
  edges = [(-24.0, -142.0), (-139.0, -22.0), (139.0, -22.0)].map(((x, y)) => picture.hue_at(x, y))
  expect edges.count(hue => hue == :hot) is 0 | 3
  (if is_surging { "surge" } else if is_warning { "warning" } else { "" }, edges.has(:hot))
}

test "at the Hiccup the picture warns of each surge for a second, and then shows it"
    with Seeds = FixedSeed { seed: 1 } {
  set_time_limit(10m)
  var watched = watch(:hiccup)
  watched.skip(2.0)
  for (time, sign, is_fat) in [
    (6.75, "", false), (7.25, "warning", false), (7.5, "warning", false), (7.75, "warning", false),
    (8.25, "surge", true), (8.5, "surge", true), (9.75, "surge", true), (10.5, "", false),
  ] {
    watched.skip(((time - watched.twin.race.time) * 4.0).round() / 4.0)
    expect (time, tide_shown(watched.picture())) == (time, (sign, is_fat))
  }
}

test "confetti falls in the champion's ink when the match is won, and not for one race"
    with Seeds = FixedSeed { seed: 1 } {
  set_time_limit(10m)
  var watched = watch(:home, keys: [:down])
  watched.skip_into_the_race(36.0)
  expect watched.tab.texts(css(".score")) == ["Pink 1, Blue 0"]
    and pink_scraps(watched.picture()) == 0
  for venue in [Venue.hiccup, :home] {
    watched.pick(venue, [:down])
    watched.skip(38.0)
  }

  expect watched.tab.texts(css(".score")) == ["3 to 0"] and pink_scraps(watched.picture()) >= 5
  watched.tab.click("New match")
  watched.play(0.5)
  expect pink_scraps(watched.picture()) == 0 and is_named(watched.picture(), "Home")
}

// How many points in the open water, well to the left of the race, are solid pink.
fn pink_scraps(picture: Picture) -> Int {
  List
    .filled_by(400, i => picture.inks_at(-490 + 9 * (i % 16), 330 + 13 * (i / 16)))
    .count(found => found == [:pink])
}

// The waist and the belly of a 3 are where no other count has any ink.
fn is_count_three(picture: Picture) -> Bool {
  [(-12, 288), (31, 245)].all(((x, y)) => coverage(picture.patch(x - 4, y - 4, 8, 8), [:pink]) > 70)
}

test "a restart at another spring counts down from 3 again, under its name and on its seabed"
    with Seeds = FixedSeed { seed: 1 } {
  set_time_limit(10m)
  var watched = watch(:ruins)

  // The window keeps its size through the restart, so no resize prints the seabed afresh.
  resize_to_life_size(watched.tab, :hiccup)
  watched.play(1.0)
  watched.restart(:hiccup)
  watched.play(0.25)
  picture = watched.picture()
  expect is_count_three(picture) and middle_ground(picture).all(hue => hue == :pale)
  expect Venue.all.filter(named => is_named(picture, named.title)) == [Venue.hiccup]
  for _ in 0..2 {
    watched.play(0.75)
    expect not is_count_three(picture)
  }
}

// How many pixels of the water over the Ruins' vents have soot on them.
fn soot_at_the_ruins(picture: Picture) -> Int {
  pixels = List.filled_by(400, i => picture.inks_at(9 * (i % 40) - 180, 470 + 7 * (i / 40)))
  coverage(pixels, [:pink, :blue])
}

// How much blue lettering there is where pink's worms have their bubble.
fn heckle_at_the_ruins(picture: Picture) -> Int {
  coverage(picture.patch(-480, 220, 100, 45), [:blue])
}

test "a restart at the Ruins keeps the old rubble and the opponent, but no rock, smoke or heckle"
    with Seeds = FixedSeed { seed: 1 } {
  set_time_limit(10m)
  tab = start_match(small_phone, against: "Sharp")
  finish_race(tab, ["s"])
  tab.click("The Ruins")
  resize_to_life_size(tab, :ruins)
  wait(250ms)
  picture = Picture(tab, :ruins)
  (ground, soot, silence) =
    (ruined_ground(picture), soot_at_the_ruins(picture), heckle_at_the_ruins(picture))

  // From the last resize on, the same layer of rubble is in use.
  tab.resize(320, 480)
  wait(31s)
  resize_to_life_size(tab, :ruins)
  tab.key_down("s")
  wait(750ms)
  tab.key_up("s")
  expect ruined_ground(picture) != ground
  expect soot_at_the_ruins(picture) > soot + 10
  expect heckle_at_the_ruins(picture) > silence + 10

  for button in ["Pause", "Restart race"] { tab.click(button) }
  expect tab.is_focused("The Ruins")
  tab.press("enter")
  wait(250ms)
  expect ruined_ground(picture) == ground
  expect exposed(Seabed(:ruins).rubble).all(piece => is_old_stone(picture, piece))
  expect soot_at_the_ruins(picture) == soot and heckle_at_the_ruins(picture) <= silence + 2
  expect heights(tab) == ["0.3 of 6.2 m", "0.3 of 6.2 m"]
  expect tab.texts(css(".blue .figures h2, .lunches")) == ["0 lunches", "Blue Sharp", "1 lunch"]
}

test "a restart in a surge's standoff leaves no bulge, no sitter, and the whole wait for a warning"
    with Seeds = FixedSeed { seed: 1 } {
  set_time_limit(10m)
  var watched = watch(:hiccup)
  watched.skip(10.25)
  (tab, picture) = (watched.tab, watched.picture())
  expect tide_shown(picture) == ("surge", true)
  for key in [Key.s, :down] { watched.press(key) }
  watched.play(0.5)
  expect picture.hue_at(0.0, 30.0) == :hot
  expect activities(tab) == ["Thickening", "Thickening"]

  for button in ["Pause", "Restart race"] { tab.click(button) }
  for key in [Key.s, :down] { watched.release(key) }
  tab.click("The Hiccup")
  watched.twin.restart_at(:hiccup, Seeds.next())
  for seconds in [0.25, 2.25] {
    watched.play(seconds)
    expect tide_shown(picture) == ("", false) and picture.hue_at(0.0, 30.0) == :pale
    expect activities(tab) == ["Rising", "Rising"]
  }

  expect pipes(picture) == (Hue.hot, Hue.hot)
  watched.skip(6.25)
  expect tide_shown(picture) == ("", false)
  watched.play(0.5)
  expect tide_shown(picture) == ("warning", false)
}

// Whether there's a red dash in the 21 cm of the line that begin this far from the middle, on both
// sides.
fn has_dashes(picture: Picture, from: Int) -> Bool {
  y = if picture.venue == :ruins { 621 } else { 471 }
  [-1, 1].all(hand => {
    pixels = List.filled_by(21, i => hand * (from + i)).map(x => picture.inks_at(x, y))
    coverage(pixels, [:pink, :yellow]) >= 4
  })
}

// Plays until the race has been won, and returns how far from the middle blue won it.
fn Watched.blue_wins_at(edit self) -> Int {
  while @twin.race.seconds_since_lunch() < 1.5 { @play(0.25) }
  lunch = @twin.race.lunch else panic("the race has been won")
  expect lunch.winner == :blue and activities(@tab) == ["Hungry", "Eating"]
  lunch.takeoff.x.to_int_clamped()
}

test "the dashes reach past a win that's 2.5 m out at Home" with Seeds = FixedSeed { seed: 152 } {
  set_time_limit(10m)
  var watched = watch(:home, keys: [:s, :right])
  x = watched.blue_wins_at()
  watched.skip(0.5)
  expect 245 <= x < 255 and has_dashes(watched.picture(), x)
}

test "the dashes reach past a win that's 2.9 m out at the Ruins"
    with Seeds = FixedSeed { seed: 65 } {
  set_time_limit(10m)
  var watched = watch(:home, keys: [:s, :right])
  _ = watched.blue_wins_at()
  watched.pick(:ruins, [:s, :right])
  x = watched.blue_wins_at()
  watched.skip(0.5)
  expect 285 <= x < 295 and has_dashes(watched.picture(), x)
}

test "a crab can win anywhere along the line, so its dashes run from the basket to both edges"
    with Seeds = FixedSeed { seed: 1 } {
  set_time_limit(10m)
  venue = each(Venue.all)
  var watched = watch(venue)
  watched.skip(0.5)
  picture = watched.picture()
  edge = (picture.sheet.width / 2.0).to_int_clamped()
  stretches = List.filled_by((edge - 60) / 21, i => 60 + 21 * i)
  expect stretches.filter(from => not has_dashes(picture, from)) == []
}
