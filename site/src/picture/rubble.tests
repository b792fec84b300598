// The picture shows the rubble of this race and the old rubble of the Ruins, and no other.
import test_tabs { css, wait }
import ../art/inks { Ink }
import ../helpers/page { FixedSeed, countdown, finish_race, heights, small_phone, start_match }
import ../helpers/picture { Picture, coverage, life_size, resize_to_life_size }
import ../helpers/watching { watch }
import ../play/controls { Key }
import ../rules/seabed { Rubble, Seabed }
import ../seeds { Seeds }

with test_tabs

test "rubble stays in the picture through a resize, and a new race has a clear seabed" {
  set_time_limit(3m)
  tab = start_match(life_size(:home))
  wait(countdown)
  picture = Picture(tab, :home)
  bare = picture.middle_ground()
  tab.key_down("d")
  tab.key_down("left")
  wait(11s)
  strewn = picture.middle_ground()
  expect strewn.has(:pink) and strewn.has(:blue) and bare.all(hue => hue == :pale)

  for width in [700, 1000] {
    tab.resize(width, 810)
    wait(500ms)
  }

  expect picture.middle_ground() == strewn

  for button in ["Pause", "Quit", "Two players"] { tab.click(button) }
  wait(500ms)
  expect picture.middle_ground() == bare
}

// The old rocks whose middles aren't behind a young chimney, or under a later rock.
fn exposed(rubble: [Rubble]) -> List<Rubble> {
  List
    .filled_by(rubble.size, i => i)
    .filter(i => {
      (rubble[i].x.abs() - 130).abs() > 60 and not rubble[i + 1..].any(later => {
        (later.x - rubble[i].x).abs() < 30 and (later.y - rubble[i].y).abs() < 12
      })
    })
    .map(i => rubble[i])
}

fn is_old_stone(picture: Picture, piece: Rubble) -> Bool {
  middle = List.filled_by(9, i => picture.inks_at(piece.x + i - 4, piece.y + 1))
  coverage(middle, [:yellow]) >= 7 and coverage(middle, [:pink]) == 0
}

// The inks along the foot of the Ruins.
fn ruined_ground(picture: Picture) -> List<List<Ink>> {
  [3, 12].flat_map(y => List.filled_by(140, i => picture.inks_at(5 * i - 350, y)))
}

test "the Ruins shows all its old rubble and no other, and Home is bare again after it"
    with Seeds = FixedSeed { seed: 1 } {
  set_time_limit(10m)
  var watched = watch(:home)
  watched.finish_a_short_race()
  expect 0 < watched.twin.race.seabed.rubble.size < 44
  watched.pick(:ruins, [])
  watched.play(0.25)
  resize_to_life_size(watched.tab, :ruins)
  watched.play(0.5)

  (tab, picture) = (watched.tab, watched.picture())
  old_rocks = exposed(watched.twin.race.seabed.rubble)
  expect watched.twin.count() > 0 and old_rocks.size == 6
  expect old_rocks.filter(piece => not is_old_stone(picture, piece)) == []
  expect heights(tab) == ["0.3 of 6.2 m", "0.3 of 6.2 m"]
  column = List.filled_by(200, i => 455 + i).filter(y => picture.inks_at(170, y).has(:pink))
  expect column.last() is some(618..=623)

  for key in [Key.s, :down] { watched.press(key) }
  watched.skip(43.0)
  watched.pick(:home, [])
  resize_to_life_size(watched.tab, :home)
  watched.play(0.5)
  home = watched.picture()
  expect home.middle_ground().all(hue => hue == :pale)
  expect home.inks_at(170, 471).has(:pink) and heights(tab)[0] == "0.3 of 4.7 m"
}

test "the rocks of one race don't show in the next, though the window keeps its size"
    with Seeds = FixedSeed { seed: 1 } {
  set_time_limit(10m)
  var watched = watch(:home)
  watched.finish_a_short_race()
  resize_to_life_size(watched.tab, :ruins)
  watched.play(0.25)
  watched.pick(:ruins, [])
  watched.play(0.25)
  at_first = ruined_ground(watched.picture())

  // A resize prints everything afresh.
  watched.skip(0.5)
  expect ruined_ground(watched.picture()) == at_first
}

// How many pixels of the water over the Ruins' vents have soot on them.
fn soot_at_the_ruins(picture: Picture) -> Int {
  pixels = List.filled_by(400, i => picture.inks_at(9 * (i % 40) - 180, 470 + 7 * (i / 40)))
  coverage(pixels, [:pink, :blue])
}

// How much blue lettering there is where pink's worms have their bubble.
fn heckle_at_the_ruins(picture: Picture) -> Int {
  coverage(picture.patch(-480, 220, 100, 45), [:blue])
}

test "a restart at the Ruins keeps the old rubble and the opponent, but no rock, smoke or heckle"
    with Seeds = FixedSeed { seed: 1 } {
  set_time_limit(10m)
  tab = start_match(small_phone, against: "Sharp")
  finish_race(tab, ["s"])
  tab.click("The Ruins")
  resize_to_life_size(tab, :ruins)
  wait(250ms)
  picture = Picture(tab, :ruins)
  (ground, soot, silence) =
    (ruined_ground(picture), soot_at_the_ruins(picture), heckle_at_the_ruins(picture))

  // From the last resize on, the same layer of rubble is in use.
  tab.resize(320, 480)
  wait(31s)
  resize_to_life_size(tab, :ruins)
  tab.key_down("s")
  wait(750ms)
  tab.key_up("s")
  expect ruined_ground(picture) != ground
  expect soot_at_the_ruins(picture) > soot + 10
  expect heckle_at_the_ruins(picture) > silence + 10

  for button in ["Pause", "Restart race"] { tab.click(button) }
  expect tab.is_focused("The Ruins")
  tab.press("enter")
  wait(250ms)
  expect ruined_ground(picture) == ground
  expect exposed(Seabed(:ruins).rubble).all(piece => is_old_stone(picture, piece))
  expect soot_at_the_ruins(picture) == soot and heckle_at_the_ruins(picture) <= silence + 2
  expect heights(tab) == ["0.3 of 6.2 m", "0.3 of 6.2 m"]
  expect tab.texts(css(".blue .figures h2, .lunches")) == ["0 lunches", "Blue Sharp", "1 lunch"]
}
