// The picture shows the dashed line wherever a crab could cross it.
import test_tabs { wait }
import ../helpers/page { FixedSeed, activities, countdown, start_match }
import ../helpers/picture { Picture, coverage, life_size }
import ../helpers/watching { Watched, watch }
import ../rules/venue { Venue }
import ../seeds { Seeds }

with test_tabs

test "the dashed line is at the height of lunch, in inks that are grainy and out of register" {
  set_time_limit(3m)
  tab = start_match(life_size(:home))
  wait(countdown)
  picture = Picture(tab, :home)
  column = List.filled_by(30, i => 455 + i).filter(y => picture.inks_at(170, y).has(:pink))
  expect not column.is_empty() and column.all(y => (y - 470).abs() <= 3)

  // A red dash is pink over yellow, and each of those sticks out at one end.
  dash =
    List.filled_by(21, i => picture.inks_at(160 + i, 471)).filter(found => not found.is_empty())
  expect dash is [[:pink], .., [:yellow]] and coverage(dash, [:pink, :yellow]) >= 6

  // The bedrock is solid pink and blue, but for the specks where an ink didn't take.
  bedrock = List.filled_by(400, i => picture.inks_at(250 + i % 200, -60 - 10 * (i / 200)))
  expect 360 < coverage(bedrock, [:pink, :blue]) < 400
}

// Whether there's a red dash in the 21 cm of the line that begin this far from the middle, on both
// sides.
fn has_dashes(picture: Picture, from: Int) -> Bool {
  y = if picture.venue == :ruins { 621 } else { 471 }
  [-1, 1].all(hand => {
    pixels = List.filled_by(21, i => hand * (from + i)).map(x => picture.inks_at(x, y))
    coverage(pixels, [:pink, :yellow]) >= 4
  })
}

// Plays until the race has been won, and returns how far from the middle blue won it.
fn blue_wins_at(edit watched: Watched) -> Int {
  while watched.twin.race.seconds_since_lunch() < 1.5 { watched.play(0.25) }
  lunch = watched.twin.race.lunch else panic("the race has been won")
  expect lunch.winner == :blue and activities(watched.tab) == ["Hungry", "Eating"]
  lunch.takeoff.x.to_int_clamped()
}

test "the dashes reach past a win that's 2.5 m out at Home" with Seeds = FixedSeed { seed: 152 } {
  set_time_limit(10m)
  var watched = watch(:home, keys: [:s, :right])
  x = blue_wins_at(edit watched)
  watched.skip(0.5)
  expect 245 <= x < 255 and has_dashes(watched.picture(), x)
}

test "the dashes reach past a win that's 2.9 m out at the Ruins"
    with Seeds = FixedSeed { seed: 65 } {
  set_time_limit(10m)
  var watched = watch(:home, keys: [:s, :right])
  _ = blue_wins_at(edit watched)
  watched.pick(:ruins, [:s, :right])
  x = blue_wins_at(edit watched)
  watched.skip(0.5)
  expect 285 <= x < 295 and has_dashes(watched.picture(), x)
}

test "a crab can win anywhere along the line, so its dashes run from the basket to both edges"
    with Seeds = FixedSeed { seed: 1 } {
  set_time_limit(10m)
  venue = each(Venue.all)
  var watched = watch(venue)
  watched.skip(0.5)
  picture = watched.picture()
  edge = (picture.sheet.width / 2.0).to_int_clamped()
  stretches = List.filled_by((edge - 60) / 21, i => 60 + 21 * i)
  expect stretches.filter(from => not has_dashes(picture, from)) == []
}
