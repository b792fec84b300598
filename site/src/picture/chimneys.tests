// The picture shows each chimney, with its studs, cracks and noodles, in front of the rubble.
import test_tabs { wait }
import ../art/inks { Ink }
import ../helpers/page { Device, FixedSeed, activities, countdown, start_match }
import ../helpers/picture { Picture, coverage, ink_of, life_size }
import ../helpers/watching { Watched, watch }
import ../play/controls { Key }
import ../rules/chimney { Chimney, Joint }
import ../rules/seabed { Rubble }
import ../rules/side { Side }
import ../rules/venue { Venue }
import ../seeds { Seeds }

with test_tabs

test "each chimney is in its own ink, and only the open one is drawn taller" {
  set_time_limit(3m)
  tab = start_match(life_size(:home))
  wait(countdown)
  picture = Picture(tab, :home)
  tab.key_down("down")
  wait(2250ms)
  expect picture.hue_at(-128.0, 30.0) == :pink and picture.hue_at(132.0, 17.0) == :blue
  across = List.filled_by(13, i => 8.0 * F64(i - 6))
  expect across.any(x => picture.hue_at(x - 130.0, 112.0) == :pink)
  expect across.count(x => picture.hue_at(x + 130.0, 112.0) == :pale) == 13
}

// Which of a chimney's lowest rings have yellow in the middle. They have to be nearly upright.
fn yellowed_rings(picture: Picture, side: Side, rings: [Int]) -> List<Int> {
  rings.filter(ring => {
    across = List.filled_by(11, i => (2 * i - 10, 7))
    upward = List.filled_by(5, i => (0, 2 + i))
    (across + upward).any(
      ((x, y)) => picture.inks_at(Venue.home.vent_x(side) + x, 12 * ring + y).has(:yellow)
    )
  })
}

test "a ring gets its gold studs when sitting has made it stout, and no sooner" {
  set_time_limit(3m)
  tab = start_match(Device { ..life_size(:home), is_calm: true })
  wait(countdown)
  picture = Picture(tab, :home)
  wait(3s)

  // Pink leans away, so that its noodles miss blue.
  tab.key_down("a")
  tab.key_down("down")

  // Sitting adds 2.6 a second, and 46 is stout. Ring 2 starts at 41.5, and those above at about 30.
  rings = [1, 2, 3, 4, 5]
  wait(1500ms)
  expect yellowed_rings(picture, :blue, rings) == [1]
  wait(500ms)
  expect yellowed_rings(picture, :blue, rings) == [1, 2]
  wait(5500ms)
  expect yellowed_rings(picture, :blue, rings) == rings
}

test "yellow cracks give a second's warning of a snap, and a sound chimney has none" {
  set_time_limit(3m)
  tab = start_match(life_size(:home))
  wait(countdown)
  picture = Picture(tab, :home)
  tab.key_down("right")
  wait(2s)

  // These rings are too thin to have studs.
  var cracked_frames = List<Bool>()
  while activities(tab) == ["Rising", "Rising"] {
    expect yellowed_rings(picture, :pink, [3, 4]).is_empty()
    cracked_frames.push(not yellowed_rings(picture, :blue, [3, 4]).is_empty())
    wait(250ms)
  }

  expect activities(tab) == ["Rising", "Tumbling"]
  expect cracked_frames is [false, false, .., true, true, true, true]
}

// Which of pink's rings, from 4 to 7, are solid ink but for the grain. Others have a highlight.
fn plain_rings(watched: Watched) -> List<Int> {
  (picture, joints) = (watched.picture(), watched.twin.race.climbers.pink.chimney.spine())
  [4, 5, 6, 7].filter(i => {
    inside = [4.0, 5.0, 6.0, 7.0, 8.0, 9.0].flat_map(
      up => within_outline(picture.row(joints[i], up, 50.0))
    )
    10 * coverage(inside, [:pink]) > 9 * inside.size
  })
}

fn within_outline(pixels: [List<Ink>]) -> List<List<Ink>> {
  first = pixels.find_where(found => found.has(:pink)) else panic("there's no chimney here")
  last = pixels.find_last_where(found => found.has(:pink)) else first
  pixels[first..=last]
}

test "a noodle is drawn plain until sitting has made it thick enough to take a blow"
    with Seeds = FixedSeed { seed: 1 } {
  set_time_limit(3m)
  var watched = watch(:home, keys: [:down])
  watched.skip_into_the_race(1.75)
  expect plain_rings(watched) == [4, 5, 6, 7]

  // A blast lays down rings of 18.4 to 21.6, sitting adds 2.6 a second, and 25 is enough.
  watched.release(:down)
  watched.press(:s)
  watched.play(1.25)
  expect plain_rings(watched) == [4, 5, 6, 7]
  watched.play(1.75)
  expect plain_rings(watched) == []
}

// Names each part of a chimney that can't be seen where it should be.
fn hidden_parts(picture: Picture, chimney: Chimney) -> List<Text> {
  var hidden = List<Text>()
  if not is_mostly(picture.row(chimney.top(), -4.0, 60.0), chimney.side) { hidden.push("the lip") }

  // The lip covers up to three rings.
  for i, joint in chimney.spine()[..max(0, chimney.rings.size - 3)] {
    ring = chimney.rings[i]
    if chimney.strain(ring) > 0.55 {
      // A crack begins as a hairline, which is too faint to read.
      if chimney.strain(ring) > 0.7 and not is_cracked(picture, joint, ring.width) {
        hidden.push("ring {i}'s crack")
      }

      continue
    }

    // Any rock would bring the other ink, if only in its outline.
    middle = picture.row(joint, 6.0, 0.3 * ring.width)
    (own, other) = (ink_of(chimney.side), ink_of(chimney.side.rival()))
    if coverage(middle, [own]) == 0 or coverage(middle, [other]) > 0 { hidden.push("ring {i}") }
    if ring.width >= 46.0 and yellow_spots(picture.row(joint, 7.0, 0.9 * ring.width)) < 2 {
      hidden.push("ring {i}'s studs")
    }
  }

  hidden
}

fn is_mostly(pixels: [List<Ink>], side: Side) -> Bool {
  2 * pixels.count(found => found == [ink_of(side)]) > pixels.size
}

// Whether yellow zigzags across nearly all of a ring.
fn is_cracked(picture: Picture, joint: Joint, width: F64) -> Bool {
  rows = List.filled_by(9, up => picture.row(joint, F64(up), 0.8 * width))
  columns = List.filled_by(rows[0].size, i => rows.any(pixels => pixels[i].has(:yellow)))
  5 * columns.count(is_yellow => is_yellow) >= 4 * columns.size
}

// A ring has three studs, but two of them can touch.
fn yellow_spots(pixels: [List<Ink>]) -> Int {
  is_yellow = pixels.map(found => found.has(:yellow))
  List
    .filled_by(pixels.size, i => is_yellow[i] and (i == 0 or not is_yellow[i - 1]))
    .count(it => it)
}

fn shows(picture: Picture, piece: Rubble) -> Bool {
  side = piece.side else panic("there's no old rubble at Home")
  picture.inks_at(piece.x, piece.y) == [ink_of(side)]
}

test "a chimney shows in front of the rocks that are heaped over it, and they show on both sides"
    with Seeds = FixedSeed { seed: 90 } {
  set_time_limit(5m)
  var watched = watch(:home, keys: [:a])
  watched.skip_into_the_race(73.0)
  (picture, race) = (watched.picture(), watched.twin.race)
  (pink, rubble) = (race.climbers.pink, race.seabed.rubble)
  over_the_vent = rubble.filter(piece => piece.side == :blue and (piece.x + 130).abs() < 40)
  expect over_the_vent.any(piece => F64(piece.y) > pink.height())
  expect hidden_parts(picture, pink.chimney) == []

  // These are clear of both chimneys' skirts. Some lie under others.
  to_the_left = rubble.filter(piece => -310 < piece.x < -260)
  to_the_right = rubble.filter(piece => -10 < piece.x < 50 and piece.y > 25)
  for beside in [to_the_left, to_the_right] {
    expect beside.count(piece => shows(picture, piece)) >= 3
  }
}

test "whichever way the rubble has fallen, each chimney shows with its lip, cracks and studs"
    with Seeds = FixedSeed { seed: 7 } {
  set_time_limit(5m)
  (pink, blue) = each((Key.a, Key.down), (Key.s, Key.left), (Key.d, Key.left))
  var watched = watch(:home, keys: [pink, blue])
  watched.skip_into_the_race(34.0)
  for _ in 0..3 {
    while watched.is_commotion() { watched.play(0.25) }
    for side in Side.all {
      expect hidden_parts(watched.picture(), watched.twin.race.climbers.of(side).chimney) == []
    }

    watched.play(2.0)
  }
}
