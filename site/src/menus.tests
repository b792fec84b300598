// These play whole matches on the page. With seed 1, the keys that are held decide each race.
import test_tabs { BoundingBox, BrowserTab, becomes_true, css, role, wait }
import ./helpers/page {
  FixedSeed, activities, countdown, finish_race, heights, lunches, open_title, offers,
  pause_buttons, restart_at, result, small_phone, start_match,
}
import ./helpers/windows { race_screen_faults }
import ./seeds { RandomSeeds, Seeds }

with test_tabs
with Seeds = FixedSeed { seed: 1 }

fn pause_menu(tab: BrowserTab) -> List<Text> {
  tab.click("Pause")
  venue = tab.texts(css("dialog .venue"))
  tab.click("Carry on")
  venue
}

test "the loser picks each spring, until a crab has three lunches" {
  set_time_limit(10m)
  tab = start_match(small_phone)
  finish_race(tab, ["down"])
  expect result(tab)
    == ["Pink 1, Blue 0", "Blue picks the next spring.", "The Narrows", "The Ruins", "The Hiccup"]
  expect tab.texts(css(".springs small")) == [
    "Close vents, and closer neighbors.",
    "A higher line, over old rubble.",
    "A surge every ten seconds.",
  ]

  for key in ["tab", "enter"] { tab.press(key) }
  expect heights(tab) == ["0.3 of 6.2 m", "0.3 of 6.2 m"]
  expect pause_menu(tab) == ["The Ruins. A higher line, over old rubble."]
  finish_race(tab, ["s", "down"])
  expect result(tab)
    == ["Pink 1, Blue 1", "Pink picks the next spring.", "Home", "The Narrows", "The Hiccup"]
  expect race_screen_faults(tab) == []

  tab.resize(320, 480)
  for (spring, keys) in [
    ("The Hiccup", ["down"][..]),
    ("The Ruins", ["s", "down"][..]),
    ("The Narrows", ["down"][..]),
  ] {
    tab.tap(spring)
    finish_race(tab, keys)
  }

  expect tab.is_visible(role(:heading, "Pink wins the match!")) and result(tab) == ["3 to 2"]
  expect tab.texts(css(".finishes li"))
    == ["Home Pink", "The Ruins Blue", "The Hiccup Pink", "The Ruins Blue", "The Narrows Pink"]
  expect tab.texts(css(".result button")) == ["New match", "Quit"]
  expect race_screen_faults(tab) == []

  tab.click("New match")
  expect pause_menu(tab) == ["Home. Steady water and a bare seabed."]
  expect lunches(tab) == ["0 lunches", "0 lunches"]
  expect tab.texts(css(".figures h2")) == ["Pink", "Blue"] and result(tab) == []
}

test "a lone player keeps their opponent and always picks, and no key of the race does it" {
  set_time_limit(10m)
  tab = start_match(small_phone, against: "Dozy")
  finish_race(tab, ["a"])
  expect result(tab)[..2] == ["Pink 1, Blue 0", "You pick the next spring."]
  tab.click("The Hiccup")
  finish_race(tab, ["a"])
  tab.click("The Narrows")
  expect tab.texts(css(".figures h2")) == ["Pink", "Blue Dozy"]
  finish_race(tab, ["s"])

  choice: List<Text> = [
    "Pink 2, Blue 1",
    "You pick the next spring.",
    "Home",
    "The Ruins",
    "The Hiccup",
  ]
  for key in ["a", "s", "d", "left", "down", "right", "up"] {
    tab.press(key)
    tab.key_down(key)
    tab.key_repeat(key)
    wait(500ms)
    tab.key_up(key)
    expect result(tab) == choice
  }

  tab.press("space")
  finish_race(tab, ["a"])
  expect result(tab) == ["3 to 1"]
  tab.press("enter")
  expect tab.texts(css(".figures h2")) == ["Pink", "Blue Dozy"]
  expect lunches(tab) == ["0 lunches", "0 lunches"]
}

test "a spring that was picked by mistake can be changed, and leaves no mark on the match" {
  set_time_limit(10m)
  tab = start_match(small_phone)
  finish_race(tab, ["down"])
  tab.tap("The Ruins")
  wait(1s)
  for button in ["Pause", "Restart race"] { tab.tap(button) }
  expect offers(tab) == ["The Ruins", "The Narrows", "The Hiccup"]
  expect tab.texts(css(".springs small")) == [
    "A higher line, over old rubble.",
    "Close vents, and closer neighbors.",
    "A surge every ten seconds.",
  ]

  tab.tap("The Hiccup")
  expect tab.count(css("dialog")) == 0 and heights(tab) == ["0.3 of 4.7 m", "0.3 of 4.7 m"]
  expect lunches(tab) == ["1 lunch", "0 lunches"]

  finish_race(tab, ["down"])
  expect result(tab)
    == ["Pink 2, Blue 0", "Blue picks the next spring.", "Home", "The Narrows", "The Ruins"]
  tab.tap("The Narrows")
  finish_race(tab, ["down"])
  expect tab.is_visible(role(:heading, "Pink wins the match!")) and result(tab) == ["3 to 0"]
  expect tab.texts(css(".finishes li")) == ["Home Pink", "The Hiccup Pink", "The Narrows Pink"]
}

test "the race stays paused while a spring is chosen, and Back or Escape leaves it as it was" {
  set_time_limit(10m)
  tab = start_match(small_phone)
  finish_race(tab, ["down", "s"])
  tab.click("The Narrows")
  wait(12s)
  expect heights(tab) == ["2.1 of 4.7 m", "2.1 of 4.7 m"]
  for key in ["escape", "tab", "enter"] { tab.press(key) }
  wait(5s)
  for key in ["a", "s", "d", "left", "down", "right", "up"] {
    tab.press(key)
    tab.key_down(key)
    tab.key_repeat(key)
    wait(500ms)
    tab.key_up(key)
    expect offers(tab) == ["The Narrows", "The Ruins", "The Hiccup"]
    expect tab.is_focused("The Narrows") and heights(tab) == ["2.1 of 4.7 m", "2.1 of 4.7 m"]
  }

  tab.click("Back")
  expect pause_buttons(tab) == ["Carry on", "Restart race", "Quit"] and tab.is_focused("Carry on")
  tab.click("Restart race")
  tab.press("escape")

  // The gust that was blowing snaps blue's chimney half a second later, as it does with no pause.
  wait(1500ms)
  expect heights(tab) == ["2.5 of 4.7 m", "0.4 of 4.7 m"]
  tab.press("escape")
  expect pause_buttons(tab) == ["Carry on", "Restart race", "Quit"] and offers(tab) == []

  for key in ["tab", "enter", "tab", "space"] { tab.press(key) }
  expect heights(tab) == ["0.3 of 6.2 m", "0.3 of 6.2 m"]
}

test "a key that's held through a restart counts, and no number of restarts changes the score" {
  set_time_limit(10m)
  tab = start_match(small_phone)
  finish_race(tab, ["down", "s"])
  tab.click("The Narrows")
  tab.key_down("s")
  wait(3s)
  for _ in 0..3 {
    restart_at(tab, "The Narrows")
    wait(1750ms)
    expect activities(tab) == ["Rising", "Rising"]
    wait(500ms)
    expect activities(tab) == ["Thickening", "Full blast"]
    expect lunches(tab) == ["0 lunches", "1 lunch"]
  }
}

test "the first race can only restart at Home, and not at all once it has been won" {
  set_time_limit(10m)
  tab = start_match(small_phone)
  for button in ["Pause", "Restart race"] { tab.click(button) }
  expect offers(tab) == ["Home"]
  tab.click("Home")
  for key in ["down", "s"] { tab.key_down(key) }
  expect becomes_true(30s, () => activities(tab) == ["Hungry", "Eating"])
  tab.click("Pause")
  expect pause_buttons(tab) == ["Carry on", "Quit"]
  tab.click("Carry on")
  finish_race(tab, [])
  expect result(tab)[0] == "Pink 0, Blue 1"
}

// Whether the panels tell the same story of a blasted chimney before a restart and after it.
fn repeats_after_a_restart() -> Bool {
  tab = start_match(small_phone)
  tab.key_down("s")
  stories = List.filled_by(2, _ => {
    restart_at(tab, "Home")
    List.filled_by(15, _ => {
      wait(1s)
      heights(tab)
    })
  })

  stories[0] == stories[1]
}

test "a restarted race has new weather" with Seeds = RandomSeeds {} {
  set_time_limit(10m)
  expect not repeats_after_a_restart()
}

test "only its weather sets a restarted race apart from the one that was dropped" {
  set_time_limit(10m)
  expect repeats_after_a_restart()
}

// A test can't aim at what's behind a dialog, so this measures from the dialog's corner.
fn tap_in_pause(tab: BrowserTab, place: BoundingBox) {
  menu = tab.bounding_box(css("dialog"))
  (x, y) = (place.x + place.width / 2.0, place.y + place.height / 2.0)
  tab.finger_down(css("dialog"), x - menu.x, y - menu.y)
  tab.finger_up()
}

test "neither lifting a finger from a pad nor tapping its place does anything in a pause" {
  set_time_limit(10m)
  tab = start_match(small_phone)
  finish_race(tab, ["down"])
  tab.click("The Narrows")
  wait(countdown)
  tab.resize(480, 320)
  for (width, height) in [(480, 320), (568, 320), (667, 375), (844, 390), (320, 480)] {
    tab.resize(width, height)
    pads = tab.bounding_boxes(css(".pad"))
    for is_choosing in [false, true] {
      tab.finger_down("Blue sit", 20.0, 20.0)
      wait(250ms)
      tab.press("escape")
      if is_choosing { tab.press_in("Restart race", "enter") }
      menu = tab.screen()
      tab.finger_up()
      expect tab.screen() == menu
      for pad in pads {
        tap_in_pause(tab, pad)
        expect tab.screen() == menu
      }

      if is_choosing { tab.tap("Back") }
      tab.tap("Carry on")
      wait(250ms)
      expect lunches(tab) == ["1 lunch", "0 lunches"] and activities(tab) == ["Rising", "Rising"]
    }
  }
}

test "a click outside the pause menu does nothing, Escape closes it, and one click quits" {
  tab = start_match(small_phone)
  tab.resize(1280, 800)
  tab.click("Pause")
  tab.point_at(css("dialog"), -100.0, 100.0)
  tab.pointer_down()
  tab.pointer_up()
  expect tab.is_visible("Carry on") and tab.is_focused("Carry on")
  tab.press("escape")
  expect not tab.is_visible("Carry on")
  for button in ["Pause", "Quit"] { tab.click(button) }
  expect tab.is_visible("Two players")
}

fn is_sound_on(tab: BrowserTab) -> Bool { tab.attribute("Sound", "aria-pressed") == "true" }

test "a finger stays on a pad while another pauses, carries on, mutes and restarts" {
  set_time_limit(10m)
  tab = start_match(small_phone)
  finish_race(tab, ["down"])
  tab.click("The Narrows")
  wait(countdown)
  tab.resize(844, 390)
  tab.finger_down("Pink sit", 20.0, 20.0, finger: 2)
  wait(250ms)
  tab.tap("Pause")
  expect pause_buttons(tab) == ["Carry on", "Restart race", "Quit"]
  tab.tap("Carry on")
  wait(250ms)
  expect pause_buttons(tab) == [] and activities(tab) == ["Thickening", "Full blast"]
  for is_on in [false, true] {
    tab.tap("Sound")
    expect is_sound_on(tab) == is_on
  }

  for button in ["Pause", "Restart race", "The Narrows"] { tab.tap(button) }
  wait(1750ms)
  expect activities(tab) == ["Rising", "Rising"]
  wait(500ms)
  expect activities(tab) == ["Thickening", "Full blast"]
}

test "a finger stays on a pad while another picks each spring, and then a new match" {
  set_time_limit(10m)
  tab = start_match(small_phone)
  tab.resize(844, 390, pixel_ratio: 0.5)
  tab.finger_down("Blue sit", 20.0, 20.0, finger: 2)
  for (button, score) in [
    ("The Narrows", "1 lunch"), ("The Hiccup", "2 lunches"), ("New match", "0 lunches"),
  ] {
    finish_race(tab, [])
    tab.tap(button)
    expect result(tab) == [] and lunches(tab) == [score, "0 lunches"]
    wait(1750ms)
    expect activities(tab) == ["Rising", "Rising"]
    wait(500ms)
    expect activities(tab) == ["Full blast", "Thickening"]
  }
}

test "a lone finger, a click and Enter each act once" {
  tab = start_match(small_phone)
  tab.tap("Sound")
  expect not is_sound_on(tab)
  tab.click("Sound")
  expect is_sound_on(tab)
  tab.press_in("Sound", "enter")
  expect not is_sound_on(tab)
}

test "a finger that's on a pad as the match is quit presses nothing, and holds nothing after" {
  set_time_limit(3m)
  tab = open_title(small_phone)
  tab.resize(480, 320)
  tab.click("Play the computer")
  sharp = tab.bounding_box("Sharp")
  for button in ["Back", "Two players"] { tab.click(button) }

  // "Sharp" will open under the finger.
  expect tab.bounding_box("Pink sit").overlaps(sharp)
  tab.finger_down("Pink sit", 20.0, 2.0)
  tab.press("escape")
  for button in ["Quit", "Play the computer"] { tab.press_in(button, "enter") }
  tab.finger_up()
  expect tab.is_visible("Dozy")
  tab.tap("Dozy")
  wait(2500ms)
  expect tab.attribute("Pink sit", "aria-pressed") == "false"
}

type Hand = mouse | fingers

// These press every button of every menu. "race" stands for blue sitting until pink has won.
const tour: List<Text> = [
  "Sound", "Play the computer", "Back", "Play the computer", "Dozy", "Pause", "Quit",
  "Play the computer", "Fair", "Pause", "Quit", "Play the computer", "Sharp", "Sound", "Pause",
  "Quit", "Two players", "Pause", "Carry on", "Pause", "Restart race", "Back", "Restart race",
  "Home", "race", "The Ruins", "Pause", "Restart race", "The Narrows", "race", "The Hiccup", "race",
  "New match", "race", "Quit", "Two players", "race", "The Hiccup", "race", "The Narrows", "race",
  "Quit",
]

// What the page offers and says after each step of the tour. One finger wanders over the picture
// all the while, which a browser takes for the start of a scroll or a pinch.
fn take_tour(hand: Hand) -> List<List<Text>> {
  tab = open_title(small_phone)
  tab.resize(480, 320, pixel_ratio: 0.25)
  if hand == :fingers { tab.finger_down(css("canvas"), 210.0, 150.0, finger: 2) }
  var sights = List<List<Text>>()
  for i, step in tour {
    if hand == :fingers and tab.count(css("dialog")) == 0 {
      tab.finger_move(css("canvas"), 180.0 + 40.0 * F64(i % 2), 150.0, finger: 2)
    }

    match (step, hand) {
      ("race", :mouse) => finish_race(tab, ["down"])
      ("race", :fingers) => {
        tab.finger_down("Blue sit", 20.0, 20.0)
        finish_race(tab, [])
        tab.finger_up()
      }
      (_, :mouse) => tab.click(step)
      (_, :fingers) => tab.tap(step)
    }

    labels = tab.texts(css("button:not(.pad, :has(*)), .springs b"))
    expect labels.all(label => tour.has(label))
    sights.push(
      labels + tab.texts(css(".figures h2, .height, .lunches")) + ["sound: {is_sound_on(tab)}"]
    )
  }

  tab.close()
  sights
}

test "a tap on any button does just what a click does, whatever another finger is doing" {
  set_time_limit(10m)
  expect take_tour(:fingers) == take_tour(:mouse)
}
