// The results, the pause menu and restarts, in matches that are played on the page. With seed 1,
// the keys that are held decide each race.
import test_tabs { BrowserTab, becomes_true, css, role, wait }
import ./helpers/page {
  FixedSeed, activities, finish_race, heights, lunches, offers, pause_buttons, restart_at, result,
  small_phone, start_match,
}
import ./helpers/windows { race_screen_faults }
import ./seeds { RandomSeeds, Seeds }

with test_tabs
with Seeds = FixedSeed { seed: 1 }

fn pause_menu(tab: BrowserTab) -> List<Text> {
  tab.click("Pause")
  venue = tab.texts(css("dialog .venue"))
  tab.click("Carry on")
  venue
}

test "the loser picks each spring, until a crab has three lunches" {
  set_time_limit(10m)
  tab = start_match(small_phone)
  finish_race(tab, ["down"])
  expect result(tab)
    == ["Pink 1, Blue 0", "Blue picks the next spring.", "The Narrows", "The Ruins", "The Hiccup"]
  expect tab.texts(css(".springs small")) == [
    "Close vents, and closer neighbors.",
    "A higher line, over old rubble.",
    "A surge every ten seconds.",
  ]

  for key in ["tab", "enter"] { tab.press(key) }
  expect heights(tab) == ["0.3 of 6.2 m", "0.3 of 6.2 m"]
  expect pause_menu(tab) == ["The Ruins. A higher line, over old rubble."]
  finish_race(tab, ["s", "down"])
  expect result(tab)
    == ["Pink 1, Blue 1", "Pink picks the next spring.", "Home", "The Narrows", "The Hiccup"]
  expect race_screen_faults(tab) == []

  tab.resize(320, 480)
  for (spring, keys) in [
    ("The Hiccup", ["down"][..]),
    ("The Ruins", ["s", "down"][..]),
    ("The Narrows", ["down"][..]),
  ] {
    tab.tap(spring)
    finish_race(tab, keys)
  }

  expect tab.is_visible(role(:heading, "Pink wins the match!")) and result(tab) == ["3 to 2"]
  expect tab.texts(css(".finishes li"))
    == ["Home Pink", "The Ruins Blue", "The Hiccup Pink", "The Ruins Blue", "The Narrows Pink"]
  expect tab.texts(css(".result button")) == ["New match", "Quit"]
  expect race_screen_faults(tab) == []

  tab.click("New match")
  expect pause_menu(tab) == ["Home. Steady water and a bare seabed."]
  expect lunches(tab) == ["0 lunches", "0 lunches"]
  expect tab.texts(css(".figures h2")) == ["Pink", "Blue"] and result(tab) == []
}

test "a lone player keeps their opponent and always picks, and no key of the race does it" {
  set_time_limit(10m)
  tab = start_match(small_phone, against: "Dozy")
  finish_race(tab, ["a"])
  expect result(tab)[..2] == ["Pink 1, Blue 0", "You pick the next spring."]
  tab.click("The Hiccup")
  finish_race(tab, ["a"])
  tab.click("The Narrows")
  expect tab.texts(css(".figures h2")) == ["Pink", "Blue Dozy"]
  finish_race(tab, ["s"])

  choice: List<Text> = [
    "Pink 2, Blue 1",
    "You pick the next spring.",
    "Home",
    "The Ruins",
    "The Hiccup",
  ]
  for key in ["a", "s", "d", "left", "down", "right", "up"] {
    tab.press(key)
    tab.key_down(key)
    tab.key_repeat(key)
    wait(500ms)
    tab.key_up(key)
    expect result(tab) == choice
  }

  tab.press("space")
  finish_race(tab, ["a"])
  expect result(tab) == ["3 to 1"]
  tab.press("enter")
  expect tab.texts(css(".figures h2")) == ["Pink", "Blue Dozy"]
  expect lunches(tab) == ["0 lunches", "0 lunches"]
}

test "a result can't be paused, by Escape or by leaving the tab" {
  set_time_limit(10m)
  tab = start_match(small_phone)
  expect tab.is_visible("Pause")
  finish_race(tab, ["down", "s"])
  expect not tab.is_visible("Pause") and result(tab)[0] == "Pink 0, Blue 1"
  tab.press("escape")
  tab.hide()
  tab.show()
  wait(500ms)
  expect tab.count(css("dialog")) == 0 and result(tab)[0] == "Pink 0, Blue 1"
  expect tab.is_focused("The Narrows")
}

test "a spring that was picked by mistake can be changed, and leaves no mark on the match" {
  set_time_limit(10m)
  tab = start_match(small_phone)
  finish_race(tab, ["down"])
  tab.tap("The Ruins")
  wait(1s)
  for button in ["Pause", "Restart race"] { tab.tap(button) }
  expect offers(tab) == ["The Ruins", "The Narrows", "The Hiccup"]
  expect tab.texts(css(".springs small")) == [
    "A higher line, over old rubble.",
    "Close vents, and closer neighbors.",
    "A surge every ten seconds.",
  ]

  tab.tap("The Hiccup")
  expect tab.count(css("dialog")) == 0 and heights(tab) == ["0.3 of 4.7 m", "0.3 of 4.7 m"]
  expect lunches(tab) == ["1 lunch", "0 lunches"]

  finish_race(tab, ["down"])
  expect result(tab)
    == ["Pink 2, Blue 0", "Blue picks the next spring.", "Home", "The Narrows", "The Ruins"]
  tab.tap("The Narrows")
  finish_race(tab, ["down"])
  expect tab.is_visible(role(:heading, "Pink wins the match!")) and result(tab) == ["3 to 0"]
  expect tab.texts(css(".finishes li")) == ["Home Pink", "The Hiccup Pink", "The Narrows Pink"]
}

test "the race stays paused while a spring is chosen, and Back or Escape leaves it as it was" {
  set_time_limit(10m)
  tab = start_match(small_phone)
  finish_race(tab, ["down", "s"])
  tab.click("The Narrows")
  wait(12s)
  expect heights(tab) == ["2.1 of 4.7 m", "2.1 of 4.7 m"]
  for key in ["escape", "tab", "enter"] { tab.press(key) }
  wait(5s)
  for key in ["a", "s", "d", "left", "down", "right", "up"] {
    tab.press(key)
    tab.key_down(key)
    tab.key_repeat(key)
    wait(500ms)
    tab.key_up(key)
    expect offers(tab) == ["The Narrows", "The Ruins", "The Hiccup"]
    expect tab.is_focused("The Narrows") and heights(tab) == ["2.1 of 4.7 m", "2.1 of 4.7 m"]
  }

  tab.click("Back")
  expect pause_buttons(tab) == ["Carry on", "Restart race", "Quit"] and tab.is_focused("Carry on")
  tab.click("Restart race")
  tab.press("escape")

  // The gust that was blowing snaps blue's chimney half a second later, as it does with no pause.
  wait(1500ms)
  expect heights(tab) == ["2.5 of 4.7 m", "0.4 of 4.7 m"]
  tab.press("escape")
  expect pause_buttons(tab) == ["Carry on", "Restart race", "Quit"] and offers(tab) == []

  for key in ["tab", "enter", "tab", "space"] { tab.press(key) }
  expect heights(tab) == ["0.3 of 6.2 m", "0.3 of 6.2 m"]
}

test "a key that's held through a restart counts, and no number of restarts changes the score" {
  set_time_limit(10m)
  tab = start_match(small_phone)
  finish_race(tab, ["down", "s"])
  tab.click("The Narrows")
  tab.key_down("s")
  wait(3s)
  for _ in 0..3 {
    restart_at(tab, "The Narrows")
    wait(1750ms)
    expect activities(tab) == ["Rising", "Rising"]
    wait(500ms)
    expect activities(tab) == ["Thickening", "Full blast"]
    expect lunches(tab) == ["0 lunches", "1 lunch"]
  }
}

test "the first race can only restart at Home, and not at all once it has been won" {
  set_time_limit(10m)
  tab = start_match(small_phone)
  for button in ["Pause", "Restart race"] { tab.click(button) }
  expect offers(tab) == ["Home"]
  tab.click("Home")
  for key in ["down", "s"] { tab.key_down(key) }
  expect becomes_true(30s, () => activities(tab) == ["Hungry", "Eating"])
  tab.click("Pause")
  expect pause_buttons(tab) == ["Carry on", "Quit"]
  tab.click("Carry on")
  finish_race(tab, [])
  expect result(tab)[0] == "Pink 0, Blue 1"
}

// Whether the panels tell the same story of a blasted chimney before a restart and after it.
fn repeats_after_a_restart() -> Bool {
  tab = start_match(small_phone)
  tab.key_down("s")
  stories = List.filled_by(2, _ => {
    restart_at(tab, "Home")
    List.filled_by(15, _ => {
      wait(1s)
      heights(tab)
    })
  })

  stories[0] == stories[1]
}

test "a restarted race has new weather" with Seeds = RandomSeeds {} {
  set_time_limit(10m)
  expect not repeats_after_a_restart()
}

test "only its weather sets a restarted race apart from the one that was dropped" {
  set_time_limit(10m)
  expect repeats_after_a_restart()
}

test "a click outside the pause menu does nothing, Escape closes it, and one click quits" {
  tab = start_match(small_phone)
  tab.resize(1280, 800)
  tab.click("Pause")
  tab.point_at(css("dialog"), -100.0, 100.0)
  tab.pointer_down()
  tab.pointer_up()
  expect tab.is_visible("Carry on") and tab.is_focused("Carry on")
  tab.press("escape")
  expect not tab.is_visible("Carry on")
  for button in ["Pause", "Quit"] { tab.click(button) }
  expect tab.is_visible("Two players")
}
