// The keys, the panels, pausing and the sound.
import test_tabs { BrowserTab, becomes_true, css, open_tab, role, wait }
import ./helpers/page {
  Device, FixedSeed, activities, countdown, desktop, heights, lunches, open_title, small_phone,
  start_match,
}
import ./seeds { Seeds }

with test_tabs

test "the first race in README.md goes as it says" {
  set_time_limit(3m)
  tab = start_match(small_phone)
  tab.key_down("s")
  wait(countdown + 2s)
  expect activities(tab) == ["Thickening", "Full blast"]
  expect heights(tab) == ["0.3 of 4.7 m", "1.3 of 4.7 m"]
  expect becomes_true(5s, () => activities(tab)[1] == "Tumbling")
  expect becomes_true(2m, () => activities(tab) == ["Hungry", "Eating"])
}

test "sitting stops your chimney, and gives your rival's the whole blast" {
  tab = start_match(desktop)
  wait(countdown)
  expect activities(tab) == ["Rising", "Rising"]
  tab.key_down("s")
  wait(2s)
  expect activities(tab) == ["Thickening", "Full blast"]

  // Each began at 0.36 m. A blast adds 0.48 m a second.
  expect heights(tab) == ["0.3 of 4.7 m", "1.3 of 4.7 m"]
  tab.key_up("s")
  wait(400ms)
  expect activities(tab) == ["Rising", "Rising"]
}

test "whoever sat first is fired, and is playing again two seconds later" {
  set_time_limit(3m)
  (first, second, expected) =
    each(("s", "down", "Fired, Thickening"), ("down", "s", "Thickening, Fired"))
  tab = start_match(desktop)
  wait(countdown)
  tab.key_down(first)
  tab.key_down(second)
  wait(1200ms)
  expect activities(tab) == ["Thickening", "Thickening"]
  wait(600ms)
  expect activities(tab).join(", ") == expected
  wait(2s)
  expect activities(tab) == ["Thickening", "Thickening"]
}

test "each key works its own pad" {
  set_time_limit(3m)
  tab = start_match(desktop)
  wait(countdown)
  keys = [
    ("a", "Pink left"), ("s", "Pink sit"), ("d", "Pink right"), ("left", "Blue left"),
    ("down", "Blue sit"), ("right", "Blue right"),
  ]
  for (key, pad) in keys {
    tab.key_down(key)
    wait(200ms)
    expect tab.name_of(css(".pad[aria-pressed=true]")) == pad
    tab.key_up(key)
  }
}

test "a key isn't pressed with Ctrl, Alt or Meta down, but is still held and let go" {
  tab = start_match(small_phone)
  wait(countdown)
  for modifier in ["ctrl", "alt", "meta"] {
    for key in [modifier, "s"] { tab.key_down(key) }
    wait(250ms)
    expect (modifier, activities(tab)[0]) == (modifier, "Rising")
    for key in ["s", modifier] { tab.key_up(key) }
  }

  for key in ["s", "ctrl"] {
    tab.key_down(key)
    wait(250ms)
    expect activities(tab)[0] == "Thickening"
  }

  tab.key_up("s")
  wait(250ms)
  expect activities(tab)[0] == "Rising"
}

test "on the title screen, no key starts or pauses anything, however long the demo runs" {
  set_time_limit(10m)
  tab = open_title(small_phone)
  tab.resize(320, 480, pixel_ratio: 0.25)
  tab.press("escape")
  tab.key_down("s")
  for _ in 0..180 {
    wait(1s)
    expect tab.is_visible("Two players") and not tab.is_visible("Pause")
    expect tab.count(css(".panel, dialog, .result")) == 0
  }
}

test "at two frames a second, a race runs at half speed" {
  tab = start_match(Device { ..small_phone, frame_rate: 2 })
  tab.key_down("s")
  wait(3500ms)
  expect activities(tab) == ["Rising", "Rising"]
  wait(1s)
  expect activities(tab)[0] == "Thickening"
  wait(3500ms)
  expect heights(tab) == ["0.3 of 4.7 m", "1.3 of 4.7 m"]
}

test "against the computer, the arrows steer pink, and blue's pads are out of use" {
  tab = start_match(desktop, against: "Dozy")
  wait(countdown)
  tab.key_down("down")
  wait(400ms)
  expect activities(tab) == ["Thickening", "Full blast"]
  expect tab.is_disabled("Blue sit") and tab.is_enabled("Pink sit")
}

test "the computer can be Dozy, Fair or Sharp, and its panel says which" {
  opponent = each("Dozy", "Fair", "Sharp")
  tab = open_tab("/")
  for button in ["Play the computer", "Back", "Play the computer"] { tab.click(button) }
  expect tab.texts(css(".poster button")) == ["Dozy", "Fair", "Sharp", "Back"]
  expect tab.is_focused("Dozy")
  tab.click(opponent)
  expect tab.texts(css(".figures h2")) == ["Pink", "Blue {opponent}"]

  for button in ["Pause", "Quit", "Two players"] { tab.click(button) }
  expect tab.texts(css(".figures h2")) == ["Pink", "Blue"]
}

test "Escape stops the race, and Escape carries on" {
  tab = start_match(desktop)
  wait(countdown)
  tab.press("escape")
  wait(2s)
  expect tab.is_visible("Carry on") and heights(tab) == ["0.3 of 4.7 m", "0.3 of 4.7 m"]
  tab.press("escape")
  wait(2s)
  expect not tab.is_visible("Carry on") and heights(tab) == ["0.7 of 4.7 m", "0.7 of 4.7 m"]
}

test "a pause doesn't unseat a crab whose player is still holding its key" {
  tab = start_match(desktop)
  wait(countdown)
  tab.key_down("s")
  wait(400ms)
  tab.press("escape")
  tab.press("escape")
  wait(400ms)
  expect activities(tab) == ["Thickening", "Full blast"]
}

type Input = key | finger | mouse

fn hold_sit(tab: BrowserTab, input: Input, is_held: Bool) {
  match input {
    :key => if is_held { tab.key_down("down") } else { tab.key_up("down") }
    :finger => if is_held { tab.finger_down("Blue sit", 20.0, 20.0) } else { tab.finger_up() }
    :mouse => if is_held {
      tab.point_at("Blue sit", 20.0, 20.0)
      tab.pointer_down()
    } else {
      tab.pointer_up()
    }
  }
}

test "after a pause, a crab does what its player is asking by then" {
  set_time_limit(3m)
  input = each(Input.all)
  tab = start_match(desktop)
  wait(countdown)
  for (before, after) in [(true, true), (true, false), (false, true), (false, false)] {
    // The pads are behind the menu, so only a key can go down in a pause.
    if after and not before and input != :key { continue }
    if before { hold_sit(tab, input, true) }
    tab.press("escape")
    if after != before { hold_sit(tab, input, after) }
    expect tab.is_visible("Carry on")
    tab.press("escape")
    wait(200ms)
    expect not tab.is_visible("Carry on")
    expect (before, after, tab.attribute("Blue sit", "aria-pressed") == "true")
      == (before, after, after)
    if after { hold_sit(tab, input, false) }
  }
}

test "holding Escape down leaves the race paused" {
  tab = start_match(desktop)
  wait(countdown)
  tab.key_down("escape")
  for _ in 0..3 {
    tab.key_repeat("escape")
    expect tab.is_visible("Carry on")
  }
}

test "leaving the tab pauses the race, and lets go of the keys" {
  tab = start_match(desktop)
  wait(countdown)
  tab.key_down("s")
  tab.hide()
  tab.show()
  tab.click("Carry on")
  wait(400ms)
  expect activities(tab) == ["Rising", "Rising"]
}

test "a win is scored, the score lasts into the next race, and quitting clears it" {
  set_time_limit(3m)
  tab = start_match(desktop)
  wait(countdown)
  tab.resize(390, 700)
  tab.key_down("s")
  expect becomes_true(2m, () => tab.is_visible("The Narrows"))
  expect tab.is_visible(role(:heading, "Blue gets lunch!"))
  expect tab.texts(css(".score")) == ["Pink 0, Blue 1"]
  expect activities(tab) == ["Hungry", "Eating"]

  tab.press("enter")
  expect lunches(tab) == ["0 lunches", "1 lunch"]
  expect heights(tab) == ["0.3 of 4.7 m", "0.3 of 4.7 m"]
  for button in ["Pause", "Quit", "Two players"] { tab.click(button) }
  expect lunches(tab) == ["0 lunches", "0 lunches"]
}

test "both panels keep their heights from the win until the next race"
    with Seeds = FixedSeed { seed: 1 } {
  set_time_limit(3m)
  tab = start_match(desktop)
  for key in ["down", "s"] { tab.key_down(key) }
  wait(countdown)
  tab.resize(390, 700)
  expect becomes_true(30s, () => activities(tab) == ["Hungry", "Eating"])
  expect heights(tab) == ["3.2 of 4.7 m", "4.7 of 4.7 m"]
  for key in ["down", "s"] { tab.key_up(key) }

  // The winner's noodle falls by itself, and the loser tips its own chimney over.
  for key in ["a", "right"] { tab.key_down(key) }
  wait(5s)
  expect heights(tab) == ["3.2 of 4.7 m", "4.7 of 4.7 m"]

  tab.click("The Narrows")
  wait(4s)
  expect heights(tab) == ["0.7 of 4.7 m", "0.7 of 4.7 m"]
}

test "the sound stays off after a reload" {
  tab = open_tab("/")
  expect tab.attribute("Sound", "aria-pressed") == "true"
  tab.click("Sound")
  tab.reload()
  expect tab.attribute("Sound", "aria-pressed") == "false"
}

test "the page survives random use" {
  set_time_limit(3m)
  tab = open_tab("/")
  tab.resize(390, 700)
  tab.set_frame_rate(1)
  tab.run_random_steps(30)
}
