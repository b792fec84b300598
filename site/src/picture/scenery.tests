// The picture shows what surrounds a race: its spring, the countdown and the confetti.
import test_tabs { css, wait }
import ../art/alphabet
import ../helpers/page { FixedSeed, countdown, start_match }
import ../helpers/picture { Picture, coverage, life_size, resize_to_life_size }
import ../helpers/watching { watch }
import ../rules/vector { Vector }
import ../rules/venue { Venue }
import ../seeds { Seeds }

with test_tabs

test "the submarine dangles its sandwich, and the worms heckle from a bubble" {
  set_time_limit(3m)
  tab = start_match(life_size(:home))
  wait(countdown)
  picture = Picture(tab, :home)
  expect picture.hue_at(5.0, 615.0) == :hot
  expect coverage(picture.patch(-20, 490, 40, 12), [:yellow]) > 70
  expect coverage(picture.patch(-430, 125, 60, 40), [:pink, :yellow]) > 15

  silence = coverage(picture.patch(-430, 220, 100, 45), [:blue])
  tab.key_down("s")
  wait(500ms)
  expect coverage(picture.patch(-430, 220, 100, 45), [:blue]) > silence + 10
}

// The mean color of the water beside the race, within what the narrowest window shows.
fn surroundings(venue: Venue) -> List<Int> {
  var watched = watch(venue)
  watched.tab.resize(320, 480)
  watched.play(0.25)
  colors = List.filled_by(100, i => {
    watched.tab.color_at(css("canvas"), F64(20 + 4 * (i % 10)), F64(50 + 9 * (i / 10)))
  })

  [colors.sum(it => it.r), colors.sum(it => it.g), colors.sum(it => it.b)].map(sum => sum / 100)
}

test "each spring looks unlike every other, even on a phone" with Seeds = FixedSeed { seed: 1 } {
  set_time_limit(10m)
  looks = Venue.all.map(surroundings)
  for i, look in looks {
    for other in looks[..i] { expect [0, 1, 2].sum(n => (look[n] - other[n]).abs()) > 45 }
  }
}

// Whether the countdown has this name over it, going by the upright stems of its letters, which
// are solid yellow but for the grain.
fn is_named(picture: Picture, name: Str) -> Bool {
  line = alphabet.set(name)
  middle = Vector(0.0, 395.0)

  // A short name mustn't pass for the middle of a longer one.
  margin = List.filled_by(50, i => middle - Vector(2.3 * line.width + 14.0 + F64(i), 0.0))
  is_yellow = margin.map(point => picture.inks_on(point) == [:yellow])
  if is_yellow.chunks(5).any(run => not run.has(false)) { return false }
  line.letters.filter(letter => letter.strokes.starts_with("M0 0V10")).all(letter => {
    List
        .filled_by(33, i => Vector(letter.x - line.width / 2.0, F64(i - 16) / 4.0) * 4.6)
        .count(point => picture.inks_on(middle + point) == [:yellow])
      >= 8
  })
}

test "the countdown names its spring, and the name goes once the race is on"
    with Seeds = FixedSeed { seed: 1 } {
  set_time_limit(10m)
  venue = each(Venue.all)
  var watched = watch(venue)
  watched.skip(0.5)
  expect watched.twin.count() > 0
  expect Venue.all.filter(named => is_named(watched.picture(), named.title)) == [venue]
  watched.skip(2.5)
  expect not is_named(watched.picture(), venue.title)
}

// The waist and the belly of a 3 are where no other count has any ink.
fn is_count_three(picture: Picture) -> Bool {
  [(-12, 288), (31, 245)].all(((x, y)) => coverage(picture.patch(x - 4, y - 4, 8, 8), [:pink]) > 70)
}

test "a restart at another spring counts down from 3 again, under its name and on its seabed"
    with Seeds = FixedSeed { seed: 1 } {
  set_time_limit(10m)
  var watched = watch(:ruins)

  // The window keeps its size through the restart, so no resize prints the seabed afresh.
  resize_to_life_size(watched.tab, :hiccup)
  watched.play(1.0)
  watched.restart(:hiccup)
  watched.play(0.25)
  picture = watched.picture()
  expect is_count_three(picture) and picture.middle_ground().all(hue => hue == :pale)
  expect Venue.all.filter(named => is_named(picture, named.title)) == [Venue.hiccup]
  for _ in 0..2 {
    watched.play(0.75)
    expect not is_count_three(picture)
  }
}

// How many points in the open water, well to the left of the race, are solid pink.
fn pink_scraps(picture: Picture) -> Int {
  List
    .filled_by(400, i => picture.inks_at(-490 + 9 * (i % 16), 330 + 13 * (i / 16)))
    .count(found => found == [:pink])
}

test "confetti falls in the champion's ink when the match is won, and not for one race"
    with Seeds = FixedSeed { seed: 1 } {
  set_time_limit(10m)
  var watched = watch(:home, keys: [:down])
  watched.skip_into_the_race(36.0)
  expect watched.tab.texts(css(".score")) == ["Pink 1, Blue 0"]
    and pink_scraps(watched.picture()) == 0
  for venue in [Venue.hiccup, :home] {
    watched.pick(venue, [:down])
    watched.skip(38.0)
  }

  expect watched.tab.texts(css(".score")) == ["3 to 0"] and pink_scraps(watched.picture()) >= 5
  watched.tab.click("New match")
  watched.play(0.5)
  expect pink_scraps(watched.picture()) == 0 and is_named(watched.picture(), "Home")
}
