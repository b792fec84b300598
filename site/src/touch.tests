// Fingers and the mouse, on the pads and the buttons. With seed 1, the pads that are held decide
// each race.
import test_tabs { BoundingBox, BrowserTab, css, wait }
import ./helpers/page {
  Device, FixedSeed, activities, countdown, desktop, finish_race, lunches, open_title,
  pause_buttons, result, small_phone, start_match,
}
import ./seeds { Seeds }

with test_tabs
with Seeds = FixedSeed { seed: 1 }

const phone_on_its_side = Device { width: 844, height: 390 }

fn is_sound_on(tab: BrowserTab) -> Bool { tab.attribute("Sound", "aria-pressed") == "true" }

test "two fingers can play at once, and an interrupted touch lets go" {
  tab = start_match(desktop)
  wait(countdown)
  tab.finger_down("Pink sit", 20.0, 20.0)
  tab.finger_down("Blue sit", 20.0, 20.0, finger: 2)
  wait(400ms)
  expect activities(tab) == ["Thickening", "Thickening"]
  tab.cancel_touch()
  wait(600ms)
  expect activities(tab) == ["Rising", "Rising"]
}

test "a pad lets go when the pointer lifts somewhere else" {
  tab = start_match(desktop)
  wait(countdown)
  tab.point_at("Pink sit", 20.0, 20.0)
  tab.pointer_down()
  tab.point_at(css("canvas"), 600.0, 300.0)
  wait(400ms)
  expect activities(tab) == ["Thickening", "Full blast"]
  tab.pointer_up()
  wait(400ms)
  expect activities(tab) == ["Rising", "Rising"]
}

test "a crab that's held down by a finger and a key stays seated until both let go" {
  tab = start_match(phone_on_its_side)
  wait(countdown)
  tab.finger_down("Pink sit", 20.0, 20.0)
  tab.key_down("s")
  wait(250ms)
  tab.finger_up()
  wait(250ms)
  expect activities(tab)[0] == "Thickening"
  tab.key_up("s")
  wait(250ms)
  expect activities(tab)[0] == "Rising"
}

test "a finger works only the pad where it landed, and an interrupted tap does nothing" {
  tab = start_match(phone_on_its_side)
  wait(countdown)
  tab.finger_down("Pink sit", 20.0, 20.0)
  for place in ["Pink sit", "Pink right", "Pause"] {
    tab.finger_move(place, 15.0, 15.0)
    wait(250ms)
    expect tab.name_of(css(".pad[aria-pressed=true]")) == "Pink sit"
  }

  tab.finger_up()
  wait(250ms)
  expect activities(tab)[0] == "Rising" and not tab.is_visible("Carry on")
  tab.finger_down("Pause", 15.0, 15.0)
  tab.cancel_touch()
  wait(250ms)
  expect not tab.is_visible("Carry on")
  tab.tap("Pause")
  expect tab.is_visible("Carry on")
}

test "a lone finger, a click and Enter each act once" {
  tab = start_match(small_phone)
  tab.tap("Sound")
  expect not is_sound_on(tab)
  tab.click("Sound")
  expect is_sound_on(tab)
  tab.press_in("Sound", "enter")
  expect not is_sound_on(tab)
}

test "a finger that slides off a button doesn't press it, though one that only rolls does" {
  tab = start_match(desktop)
  wait(countdown)
  tab.finger_down("Pink sit", 20.0, 20.0, finger: 2)
  for (slide, is_pressed) in [(-80.0, false), (-6.0, true)] {
    tab.finger_down("Pause", 10.0, 10.0)
    tab.finger_move("Pause", 10.0 + slide, 10.0)
    tab.finger_up()
    expect tab.is_visible("Carry on") == is_pressed
  }
}

test "two taps on Sound both count, though its icon changes under the second" {
  tab = start_match(desktop)
  wait(countdown)
  for finger in [1, 2] {
    tab.finger_down(css(".tools :last-child > svg"), 22.0, 12.0, finger: finger)
  }

  for (finger, is_on) in [(1, "false"), (2, "true")] {
    tab.finger_up(finger: finger)
    expect tab.attribute("Sound", "aria-pressed") == is_on
  }
}

test "a finger stays on a pad while another pauses, carries on, mutes and restarts" {
  set_time_limit(10m)
  tab = start_match(small_phone)
  finish_race(tab, ["down"])
  tab.click("The Narrows")
  wait(countdown)
  tab.resize(844, 390)
  tab.finger_down("Pink sit", 20.0, 20.0, finger: 2)
  wait(250ms)
  tab.tap("Pause")
  expect pause_buttons(tab) == ["Carry on", "Restart race", "Quit"]
  tab.tap("Carry on")
  wait(250ms)
  expect pause_buttons(tab) == [] and activities(tab) == ["Thickening", "Full blast"]
  for is_on in [false, true] {
    tab.tap("Sound")
    expect is_sound_on(tab) == is_on
  }

  for button in ["Pause", "Restart race", "The Narrows"] { tab.tap(button) }
  wait(1750ms)
  expect activities(tab) == ["Rising", "Rising"]
  wait(500ms)
  expect activities(tab) == ["Thickening", "Full blast"]
}

test "a finger stays on a pad while another picks each spring, and then a new match" {
  set_time_limit(10m)
  tab = start_match(small_phone)
  tab.resize(844, 390, pixel_ratio: 0.5)
  tab.finger_down("Blue sit", 20.0, 20.0, finger: 2)
  for (button, score) in [
    ("The Narrows", "1 lunch"), ("The Hiccup", "2 lunches"), ("New match", "0 lunches"),
  ] {
    finish_race(tab, [])
    tab.tap(button)
    expect result(tab) == [] and lunches(tab) == [score, "0 lunches"]
    wait(1750ms)
    expect activities(tab) == ["Rising", "Rising"]
    wait(500ms)
    expect activities(tab) == ["Full blast", "Thickening"]
  }
}

// A test can't aim at what's behind a dialog, so this measures from the dialog's corner.
fn tap_in_pause(tab: BrowserTab, place: BoundingBox) {
  menu = tab.bounding_box(css("dialog"))
  (x, y) = (place.x + place.width / 2.0, place.y + place.height / 2.0)
  tab.finger_down(css("dialog"), x - menu.x, y - menu.y)
  tab.finger_up()
}

test "neither lifting a finger from a pad nor tapping its place does anything in a pause" {
  set_time_limit(10m)
  tab = start_match(small_phone)
  finish_race(tab, ["down"])
  tab.click("The Narrows")
  wait(countdown)
  tab.resize(480, 320)
  for (width, height) in [(480, 320), (568, 320), (667, 375), (844, 390), (320, 480)] {
    tab.resize(width, height)
    pads = tab.bounding_boxes(css(".pad"))
    for is_choosing in [false, true] {
      tab.finger_down("Blue sit", 20.0, 20.0)
      wait(250ms)
      tab.press("escape")
      if is_choosing { tab.press_in("Restart race", "enter") }
      menu = tab.screen()
      tab.finger_up()
      expect tab.screen() == menu
      for pad in pads {
        tap_in_pause(tab, pad)
        expect tab.screen() == menu
      }

      if is_choosing { tab.tap("Back") }
      tab.tap("Carry on")
      wait(250ms)
      expect lunches(tab) == ["1 lunch", "0 lunches"] and activities(tab) == ["Rising", "Rising"]
    }
  }
}

test "a finger that's on a pad as the match is quit presses nothing, and holds nothing after" {
  set_time_limit(3m)
  tab = open_title(small_phone)
  tab.resize(480, 320)
  tab.click("Play the computer")
  sharp = tab.bounding_box("Sharp")
  for button in ["Back", "Two players"] { tab.click(button) }

  // "Sharp" will open under the finger.
  expect tab.bounding_box("Pink sit").overlaps(sharp)
  tab.finger_down("Pink sit", 20.0, 2.0)
  tab.press("escape")
  for button in ["Quit", "Play the computer"] { tab.press_in(button, "enter") }
  tab.finger_up()
  expect tab.is_visible("Dozy")
  tab.tap("Dozy")
  wait(2500ms)
  expect tab.attribute("Pink sit", "aria-pressed") == "false"
}

type Hand = mouse | fingers

// These press every button of every menu. "race" stands for blue sitting until pink has won.
const tour: List<Text> = [
  "Sound", "Play the computer", "Back", "Play the computer", "Dozy", "Pause", "Quit",
  "Play the computer", "Fair", "Pause", "Quit", "Play the computer", "Sharp", "Sound", "Pause",
  "Quit", "Two players", "Pause", "Carry on", "Pause", "Restart race", "Back", "Restart race",
  "Home", "race", "The Ruins", "Pause", "Restart race", "The Narrows", "race", "The Hiccup", "race",
  "New match", "race", "Quit", "Two players", "race", "The Hiccup", "race", "The Narrows", "race",
  "Quit",
]

// What the page offers and says after each step of the tour. One finger wanders over the picture
// all the while, which a browser takes for the start of a scroll or a pinch.
fn take_tour(hand: Hand) -> List<List<Text>> {
  tab = open_title(small_phone)
  tab.resize(480, 320, pixel_ratio: 0.25)
  if hand == :fingers { tab.finger_down(css("canvas"), 210.0, 150.0, finger: 2) }
  var sights = List<List<Text>>()
  for i, step in tour {
    if hand == :fingers and tab.count(css("dialog")) == 0 {
      tab.finger_move(css("canvas"), 180.0 + 40.0 * F64(i % 2), 150.0, finger: 2)
    }

    match (step, hand) {
      ("race", :mouse) => finish_race(tab, ["down"])
      ("race", :fingers) => {
        tab.finger_down("Blue sit", 20.0, 20.0)
        finish_race(tab, [])
        tab.finger_up()
      }
      (_, :mouse) => tab.click(step)
      (_, :fingers) => tab.tap(step)
    }

    labels = tab.texts(css("button:not(.pad, :has(*)), .springs b"))
    expect labels.all(label => tour.has(label))
    sights.push(
      labels + tab.texts(css(".figures h2, .height, .lunches")) + ["sound: {is_sound_on(tab)}"]
    )
  }

  tab.close()
  sights
}

test "a tap on any button does just what a click does, whatever another finger is doing" {
  set_time_limit(10m)
  expect take_tour(:fingers) == take_tour(:mouse)
}
