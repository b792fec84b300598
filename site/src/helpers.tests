import test_tabs { BoundingBox, BrowserTab, becomes_true, css }
import ./seeds { Seeds }

// Gives every race on the page this seed.
pub data FixedSeed { seed: Int }

pub FixedSeed is Seeds {
  fn next(self) -> Int { @seed }
}

// Holds these keys from the countdown until the race's result is up.
pub fn finish_race(tab: BrowserTab, keys: [Str]) {
  for key in keys { tab.key_down(key) }
  expect becomes_true(2m, () => tab.count(css(".result")) == 1)
  for key in keys { tab.key_up(key) }
}

// Pauses the race, and restarts it at this spring.
pub fn restart_at(tab: BrowserTab, spring: Str) {
  for button in ["Pause", "Restart race", spring] { tab.click(button) }
}

// Names whatever is too small, cut off or in the way, in each of a range of windows.
pub fn layout_faults(tab: BrowserTab) -> List<Text> {
  in_each_window(tab, (width, height) => faults_in(tab, width, height))
}

// The same for a dialog, which has to show all its buttons without being scrolled.
pub fn dialog_faults(tab: BrowserTab) -> List<Text> {
  in_each_window(tab, (width, height) => {
    frame = tab.bounding_box(css("dialog"))
    misplaced(
      tab.bounding_boxes(css("dialog :is(h2, p, dl, button)")),
      min(width, frame.x + frame.width),
      min(height, frame.y + frame.height),
    )
  })
}

fn in_each_window(tab: BrowserTab, find_faults: fn(F64, F64) -> List<Text>) -> List<Text> {
  var faults = List<Text>()
  for (short, long) in [
    (320, 480), (320, 568), (360, 640), (375, 667), (400, 500), (480, 560), (600, 660), (768, 1024),
  ] {
    for (width, height) in [(short, long), (long, short)] {
      tab.resize(width, height)
      for fault in find_faults(F64(width), F64(height)) {
        faults.push("{fault} at {width} by {height}")
      }
    }
  }

  faults
}

fn faults_in(tab: BrowserTab, width: F64, height: F64) -> List<Text> {
  var faults = List<Text>()
  if tab.bounding_box(css("canvas")).height <= height / 2.0 { faults.push("a small canvas") }
  if tab.bounding_boxes(css(".pad")).any(box => box.width < 44.0) { faults.push("a small pad") }
  boxes = tab.bounding_boxes(css(".pad, .figures, .tools, .result :is(h2, p, li, button)"))
  faults + misplaced(boxes, width, height)
}

fn misplaced(boxes: [BoundingBox], width: F64, height: F64) -> List<Text> {
  var faults = List<Text>()
  for i, box in boxes {
    if box.x < 0.0 or box.y < 0.0 or box.x + box.width > width or box.y + box.height > height {
      faults.push("box {i} is cut off")
    }

    if boxes[..i].any(other => other.overlaps(box)) { faults.push("box {i} overlaps another") }
  }

  faults
}
