// Starts and finishes races on the page, and reads its panels and menus.
import test_tabs { BrowserTab, becomes_true, css, open_tab }
import ../seeds { Seeds }

// Gives every race on the page this seed.
pub data FixedSeed { seed: Int }

pub FixedSeed is Seeds {
  fn next(self) -> Int { @seed }
}

pub const countdown = 2s

// A small window and few frames keep a test quick. If it `is_calm`, a bang doesn't knock the inks
// out of place.
pub data Device { width: Int, height: Int, frame_rate: Int = 4, is_calm: Bool = false }

pub const desktop = Device { width: 1280, height: 800, frame_rate: 5 }
pub const small_phone = Device { width: 320, height: 480 }

pub fn open_title(device: Device) -> BrowserTab {
  tab = open_tab("/")
  if device.is_calm {
    tab.set_reduced_motion(true)
    tab.reload()
  }

  tab.resize(device.width, device.height)
  tab.set_frame_rate(device.frame_rate)
  tab
}

// Begins the countdown of a match for two, or of one against the computer that's named.
pub fn start_match(device: Device, against: Str? = none) -> BrowserTab {
  tab = open_title(device)
  if against is some(opponent) {
    for button in ["Play the computer", opponent] { tab.click(button) }
  } else {
    tab.click("Two players")
  }

  tab
}

// Holds these keys from the countdown until the race's result is up.
pub fn finish_race(tab: BrowserTab, keys: [Str]) {
  for key in keys { tab.key_down(key) }
  expect becomes_true(2m, () => tab.count(css(".result")) == 1)
  for key in keys { tab.key_up(key) }
}

// Pauses the race, and restarts it at this spring.
pub fn restart_at(tab: BrowserTab, spring: Str) {
  for button in ["Pause", "Restart race", spring] { tab.click(button) }
}

pub fn activities(tab: BrowserTab) -> List<Text> { tab.texts(css(".activity")) }

pub fn heights(tab: BrowserTab) -> List<Text> { tab.texts(css(".height")) }

pub fn lunches(tab: BrowserTab) -> List<Text> { tab.texts(css(".lunches")) }

pub fn result(tab: BrowserTab) -> List<Text> { tab.texts(css(".score, .picker, .springs b")) }

pub fn pause_buttons(tab: BrowserTab) -> List<Text> { tab.texts(css("dialog .choices button")) }

pub fn offers(tab: BrowserTab) -> List<Text> { tab.texts(css("dialog .springs b")) }
