// These play whole matches on the page. With seed 1, the keys that are held decide each race.
import test_tabs { BrowserTab, css, open_tab, role, wait }
import ./helpers { FixedSeed, finish_race, layout_faults }
import ./seeds { Seeds }

with test_tabs
with Seeds = FixedSeed { seed: 1 }

// A small window and few frames keep the tests quick.
fn match_after(buttons: [Str]) -> BrowserTab {
  tab = open_tab("/")
  tab.resize(320, 480)
  tab.set_frame_rate(4)
  for button in buttons { tab.click(button) }
  tab
}

fn result(tab: BrowserTab) -> List<Text> { tab.texts(css(".score, .picker, .springs b")) }

fn pause_menu(tab: BrowserTab) -> List<Text> {
  tab.click("Pause")
  venue = tab.texts(css("dialog .venue"))
  tab.click("Carry on")
  venue
}

test "the loser picks each spring, until a crab has three lunches" {
  set_time_limit(10m)
  tab = match_after(["Two players"])
  finish_race(tab, ["down"])
  expect result(tab)
    == ["Pink 1, Blue 0", "Blue picks the next spring.", "The Narrows", "The Ruins", "The Hiccup"]
  expect tab.texts(css(".springs small")) == [
    "Close vents, and closer neighbors.",
    "A higher line, over old rubble.",
    "A surge every ten seconds.",
  ]

  for key in ["tab", "enter"] { tab.press(key) }
  expect tab.texts(css(".height")) == ["0.3 of 6.2 m", "0.3 of 6.2 m"]
  expect pause_menu(tab) == ["The Ruins. A higher line, over old rubble."]
  finish_race(tab, ["s", "down"])
  expect result(tab)
    == ["Pink 1, Blue 1", "Pink picks the next spring.", "Home", "The Narrows", "The Hiccup"]
  expect layout_faults(tab) == []

  tab.resize(320, 480)
  for (spring, keys) in [
    ("The Hiccup", ["down"][..]),
    ("The Ruins", ["s", "down"][..]),
    ("The Narrows", ["down"][..]),
  ] {
    tab.tap(spring)
    finish_race(tab, keys)
  }

  expect tab.is_visible(role(:heading, "Pink wins the match!")) and result(tab) == ["3 to 2"]
  expect tab.texts(css(".finishes li"))
    == ["Home Pink", "The Ruins Blue", "The Hiccup Pink", "The Ruins Blue", "The Narrows Pink"]
  expect tab.texts(css(".result button")) == ["New match", "Quit"]
  expect layout_faults(tab) == []

  tab.click("New match")
  expect pause_menu(tab) == ["Home. Steady water and a bare seabed."]
  expect tab.texts(css(".lunches")) == ["0 lunches", "0 lunches"]
  expect tab.texts(css(".figures h2")) == ["Pink", "Blue"] and result(tab) == []
}

test "a lone player keeps their opponent and always picks, and no key of the race does it" {
  set_time_limit(10m)
  tab = match_after(["Play the computer", "Dozy"])
  finish_race(tab, ["a"])
  expect result(tab)[..2] == ["Pink 1, Blue 0", "You pick the next spring."]
  tab.click("The Hiccup")
  finish_race(tab, ["a"])
  tab.click("The Narrows")
  expect tab.texts(css(".figures h2")) == ["Pink", "Blue Dozy"]
  finish_race(tab, ["s"])

  choice: List<Text> = [
    "Pink 2, Blue 1",
    "You pick the next spring.",
    "Home",
    "The Ruins",
    "The Hiccup",
  ]
  for key in ["a", "s", "d", "left", "down", "right", "up"] {
    tab.press(key)
    tab.key_down(key)
    tab.key_repeat(key)
    wait(500ms)
    tab.key_up(key)
    expect result(tab) == choice
  }

  tab.press("space")
  finish_race(tab, ["a"])
  expect result(tab) == ["3 to 1"]
  tab.press("enter")
  expect tab.texts(css(".figures h2")) == ["Pink", "Blue Dozy"]
  expect tab.texts(css(".lunches")) == ["0 lunches", "0 lunches"]
}
