// The picture shows where the water goes, and its smoke, gusts and surges.
import test_tabs { wait }
import ../art/inks { Ink }
import ../helpers/page { FixedSeed, activities, countdown, start_match }
import ../helpers/picture { Hue, Picture, coverage, ink_of, life_size }
import ../helpers/watching { watch }
import ../play/controls { Key }
import ../rules/side { Side }
import ../rules/vector { Vector }
import ../rules/venue { Venue }
import ../seeds { Seeds }

with test_tabs

fn pipes(picture: Picture) -> (Hue, Hue) {
  (picture.hue_at(-129.0, -22.0), picture.hue_at(129.0, -22.0))
}

test "the picture shows where the water goes: up both pipes, up one, or into the bulge" {
  set_time_limit(3m)
  tab = start_match(life_size(:home))
  wait(countdown)
  picture = Picture(tab, :home)
  wait(500ms)
  expect pipes(picture) == (Hue.hot, Hue.hot)
  tab.key_down("s")
  wait(500ms)
  expect pipes(picture) == (Hue.dark, Hue.hot) and picture.hue_at(0.0, 50.0) == :pale
  tab.key_down("down")
  wait(1250ms)
  expect pipes(picture) == (Hue.dark, Hue.dark) and picture.hue_at(0.0, 50.0) == :hot
}

test "at the Narrows each chimney is over its own pipe, and the bulge hides no crab or lip"
    with Seeds = FixedSeed { seed: 1 } {
  set_time_limit(10m)
  var watched = watch(:narrows, keys: [:s, :down])
  watched.skip(1.0)
  (tab, picture) = (watched.tab, watched.picture())
  expect [-99.0, 99.0].all(x => picture.hue_at(x, -22.0) == :hot)
    and pipes(picture) == (Hue.dark, Hue.dark)
  expect picture.hue_at(-98.0, 30.0) == :pink and picture.hue_at(102.0, 30.0) == :blue

  // The second wait ends a twentieth of a second before the cork.
  watched.skip(2.25)
  tab.set_frame_rate(5)
  watched.play(0.2)
  expect watched.twin.race.spring.fullness() > 0.95 and picture.hue_at(0.0, 90.0) == :hot
  expect activities(tab) == ["Thickening", "Thickening"]
  for side in Side.all {
    // A sitter's legs hang over its lip. Neither has any yellow, and all of the bulge does.
    lip = picture.row(watched.twin.race.climbers.of(side).chimney.top(), -4.0, 70.0)
    expect coverage(lip, [:yellow]) == 0 and coverage(lip, [ink_of(side)]) >= 30

    shell = picture.patch(Venue.narrows.vent_x(side) - 25, 54, 50, 6)
    expect shell.count(found => found == [ink_of(side)]) > 40
  }
}

// The inks on a hundred pixels that are spread over the water above a young chimney's crab.
fn plume(picture: Picture, side: Side) -> List<List<Ink>> {
  List.filled_by(
    100,
    i => picture.inks_at(Venue.home.vent_x(side) - 32 + 7 * (i % 10), 150 + 5 * (i / 10)),
  )
}

test "each open vent smokes in its own ink, printed over the others" {
  set_time_limit(3m)
  tab = start_match(life_size(:home))
  wait(countdown)
  picture = Picture(tab, :home)
  wait(2s)
  (pink, blue) = (plume(picture, :pink), plume(picture, :blue))
  expect coverage(pink, [:pink]) > coverage(pink, [:blue]) + 15
  expect coverage(blue, [:blue]) > coverage(blue, [:pink]) + 15

  // Soot is both inks on one spot. The yellow dots of the submarine's beam show through the smoke.
  expect coverage(pink + blue, [:pink, :blue]) > 20
  expect coverage(pink, [:pink, :yellow]) > 0 and coverage(blue, [:blue, :yellow]) > 0

  tab.key_down("s")
  wait(2s)
  expect coverage(plume(picture, :pink), [:pink]) == 0
}

// How many level blue lines, of ten pixels or more, cross a few columns of open water.
fn streak_count(picture: Picture) -> Int {
  [-470, -420, -370, 370, 420, 470].sum(x => {
    List.filled_by(190, i => 270 + 2 * i).count(y => {
      [-1, 1].any(
        way => List.filled_by(10, i => x + way * i).all(at => picture.inks_at(at, y) == [:blue])
      )
    })
  })
}

test "the water is streaked in a gust, and not before it" {
  set_time_limit(3m)
  tab = start_match(life_size(:home))
  wait(countdown)
  picture = Picture(tab, :home)
  wait(7s)
  expect streak_count(picture) == 0
  wait(3s)
  expect streak_count(picture) >= 2
}

// What the picture says of the tide, and whether the feed and both pipes are drawn fat.
fn tide_shown(picture: Picture) -> (Text, Bool) {
  triangle = picture.patch(-250, 591, 20, 8)
  is_warning = coverage(triangle, [:yellow]) > 80 and coverage(triangle, [:pink]) < 20
  is_surging = coverage(picture.patch(-240, 617, 40, 14), [:yellow, :pink]) > 80
  edges = [(-24.0, -142.0), (-139.0, -22.0), (139.0, -22.0)].map(((x, y)) => picture.hue_at(x, y))
  expect edges.count(hue => hue == :hot) is 0 | 3
  (if is_surging { "surge" } else if is_warning { "warning" } else { "" }, edges.has(:hot))
}

test "at the Hiccup the picture warns of each surge for a second, and then shows it"
    with Seeds = FixedSeed { seed: 1 } {
  set_time_limit(10m)
  var watched = watch(:hiccup)
  watched.skip(2.0)
  for (time, sign, is_fat) in [
    (6.75, "", false), (7.25, "warning", false), (7.5, "warning", false), (7.75, "warning", false),
    (8.25, "surge", true), (8.5, "surge", true), (9.75, "surge", true), (10.5, "", false),
  ] {
    watched.skip(((time - watched.twin.race.time) * 4.0).round() / 4.0)
    expect (time, tide_shown(watched.picture())) == (time, (sign, is_fat))
  }
}

// Whether a warning's yellow triangle is this far to the right of the middle, in any window.
fn has_warning(picture: Picture, x: F64) -> Bool {
  colors =
    List.filled_by(20, i => picture.color_at(Vector(x - 25.0 + F64(i % 10), 593.0 + F64(i / 10))))
  colors.count(color => color.b < 90 and color.g >= 100) > 16
}

test "a surge's warning is on both sides of the submarine, but only the left of a narrow picture"
    with Seeds = FixedSeed { seed: 1 } {
  set_time_limit(10m)
  var watched = watch(:hiccup)
  watched.skip_into_the_race(7.25)
  for (width, height, is_on_the_right) in [(1280, 800, true), (390, 700, false)] {
    watched.tab.resize(width, height)
    watched.play(0.25)
    picture = watched.picture()
    expect has_warning(picture, -220.0) and has_warning(picture, 220.0) == is_on_the_right
  }
}

test "a restart in a surge's standoff leaves no bulge, no sitter, and the whole wait for a warning"
    with Seeds = FixedSeed { seed: 1 } {
  set_time_limit(10m)
  var watched = watch(:hiccup)
  watched.skip(10.25)
  (tab, picture) = (watched.tab, watched.picture())
  expect tide_shown(picture) == ("surge", true)
  for key in [Key.s, :down] { watched.press(key) }
  watched.play(0.5)
  expect picture.hue_at(0.0, 30.0) == :hot
  expect activities(tab) == ["Thickening", "Thickening"]

  for button in ["Pause", "Restart race"] { tab.click(button) }
  for key in [Key.s, :down] { watched.release(key) }
  tab.click("The Hiccup")
  watched.twin.restart_at(:hiccup, Seeds.next())
  for seconds in [0.25, 2.25] {
    watched.play(seconds)
    expect tide_shown(picture) == ("", false) and picture.hue_at(0.0, 30.0) == :pale
    expect activities(tab) == ["Rising", "Rising"]
  }

  expect pipes(picture) == (Hue.hot, Hue.hot)
  watched.skip(6.25)
  expect tide_shown(picture) == ("", false)
  watched.play(0.5)
  expect tide_shown(picture) == ("warning", false)
}
