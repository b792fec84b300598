// Starts and finishes races on the page, and reads its panels and menus.
import test_tabs { BoundingBox, BrowserTab, becomes_true, css, open_tab }
import ../seeds { Seeds }

// Gives every race on the page this seed.
pub data FixedSeed { seed: Int }

pub FixedSeed is Seeds {
  fn next(self) -> Int { @seed }
}

pub const countdown = 2s

// A small window and few frames keep a test quick. If it `is_calm`, a bang doesn't knock the inks
// out of place.
pub data Device { width: Int, height: Int, frame_rate: Int = 4, is_calm: Bool = false }

pub const desktop = Device { width: 1280, height: 800, frame_rate: 5 }
pub const small_phone = Device { width: 320, height: 480 }

pub fn open_title(device: Device) -> BrowserTab {
  tab = open_tab("/")
  if device.is_calm {
    tab.set_reduced_motion(true)
    tab.reload()
  }

  tab.resize(device.width, device.height)
  tab.set_frame_rate(device.frame_rate)
  tab
}

// Begins the countdown of a match for two, or of one against the computer that's named.
pub fn start_match(device: Device, against: Str? = none) -> BrowserTab {
  tab = open_title(device)
  if against is some(opponent) {
    for button in ["Play the computer", opponent] { tab.click(button) }
  } else {
    tab.click("Two players")
  }

  tab
}

// Holds these keys from the countdown until the race's result is up.
pub fn finish_race(tab: BrowserTab, keys: [Str]) {
  for key in keys { tab.key_down(key) }
  expect becomes_true(2m, () => tab.count(css(".result")) == 1)
  for key in keys { tab.key_up(key) }
}

// Pauses the race, and restarts it at this spring.
pub fn restart_at(tab: BrowserTab, spring: Str) {
  for button in ["Pause", "Restart race", spring] { tab.click(button) }
}

pub fn activities(tab: BrowserTab) -> List<Text> { tab.texts(css(".activity")) }

pub fn heights(tab: BrowserTab) -> List<Text> { tab.texts(css(".height")) }

pub fn lunches(tab: BrowserTab) -> List<Text> { tab.texts(css(".lunches")) }

// Names whatever is too small, cut off or in the way, in each of a range of windows.
pub fn layout_faults(tab: BrowserTab) -> List<Text> {
  in_each_window(tab, (width, height) => faults_in(tab, width, height))
}

// The same for a dialog, which has to show all its buttons without being scrolled.
pub fn dialog_faults(tab: BrowserTab) -> List<Text> {
  in_each_window(tab, (width, height) => {
    frame = tab.bounding_box(css("dialog"))
    misplaced(
      tab.bounding_boxes(css("dialog :is(h2, p, dl, button)")),
      min(width, frame.x + frame.width),
      min(height, frame.y + frame.height),
    ) + buttons_by_pads(tab)
  })
}

// The windows are phones, tablets and desktops, and others on both sides of each change of layout.
pub fn in_each_window(tab: BrowserTab, find_faults: fn(F64, F64) -> List<Text>) -> List<Text> {
  var faults = List<Text>()
  for (short, long) in [
    (320, 480), (320, 568), (320, 667), (320, 1400), (360, 640), (375, 667), (390, 844), (400, 480),
    (400, 500), (401, 480), (480, 480), (480, 560), (540, 640), (540, 661), (541, 650), (541, 661),
    (541, 881), (551, 881), (600, 660), (660, 801), (730, 881), (768, 1024), (800, 1280),
    (1000, 1201), (1080, 1920), (1080, 2560),
  ] {
    for (width, height) in [(short, long), (long, short)] {
      // A coarse screen has the same layout, and is quicker to draw.
      tab.resize(width, height, pixel_ratio: 0.25)
      for fault in find_faults(F64(width), F64(height)) {
        faults.push("{fault} at {width} by {height}")
      }
    }
  }

  faults
}

fn faults_in(tab: BrowserTab, width: F64, height: F64) -> List<Text> {
  var faults = List<Text>()
  if tab.bounding_box(css("canvas")).height <= height / 2.0 { faults.push("a small canvas") }
  if tab.bounding_boxes(css(".pad")).any(box => box.width < 44.0) { faults.push("a small pad") }
  boxes = tab.bounding_boxes(css(".pad, .figures, .tools, .result :is(h2, p, li, button)"))
  faults + misplaced(boxes, width, height) + buttons_by_pads(tab)
}

// Names each button that a thumb on a pad could press. A browser gives a touch to a button that's
// up to 16 pixels away.
fn buttons_by_pads(tab: BrowserTab) -> List<Text> {
  reaches = tab.bounding_boxes(css(".pad")).map(pad => BoundingBox {
    x: pad.x - 16.0,
    y: pad.y - 16.0,
    width: pad.width + 32.0,
    height: pad.height + 32.0,
  })

  var faults = List<Text>()
  for i, button in tab.bounding_boxes(css("button:not(.pad)")) {
    if reaches.any(reach => reach.overlaps(button)) { faults.push("button {i} is by a pad") }
  }

  faults
}

fn misplaced(boxes: [BoundingBox], width: F64, height: F64) -> List<Text> {
  var faults = List<Text>()
  for i, box in boxes {
    if box.x < 0.0 or box.y < 0.0 or box.x + box.width > width or box.y + box.height > height {
      faults.push("box {i} is cut off")
    }

    if boxes[..i].any(other => other.overlaps(box)) { faults.push("box {i} overlaps another") }
  }

  faults
}
