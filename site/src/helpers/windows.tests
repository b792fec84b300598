// Looks for faults of layout in 52 windows.
import test_tabs { BoundingBox, BrowserTab, css }

// The windows are phones, tablets and desktops, and others on both sides of each change of layout.
pub fn in_each_window(tab: BrowserTab, find_faults: fn(F64, F64) -> List<Text>) -> List<Text> {
  var faults = List<Text>()
  for (short, long) in [
    (320, 480), (320, 568), (320, 667), (320, 1400), (360, 640), (375, 667), (390, 844), (400, 480),
    (400, 500), (401, 480), (480, 480), (480, 560), (540, 640), (540, 661), (541, 650), (541, 661),
    (541, 881), (551, 881), (600, 660), (660, 801), (730, 881), (768, 1024), (800, 1280),
    (1000, 1201), (1080, 1920), (1080, 2560),
  ] {
    for (width, height) in [(short, long), (long, short)] {
      // A coarse screen has the same layout, and is quicker to draw.
      tab.resize(width, height, pixel_ratio: 0.25)
      for fault in find_faults(F64(width), F64(height)) {
        faults.push("{fault} at {width} by {height}")
      }
    }
  }

  faults
}

// Names whatever is too small, cut off or in the way on the screen of a race, in each window.
// That's the picture, the panels, the tools and any result.
pub fn race_screen_faults(tab: BrowserTab) -> List<Text> {
  in_each_window(tab, (width, height) => {
    var faults = List<Text>()
    if tab.bounding_box(css("canvas")).height <= height / 2.0 { faults.push("a small canvas") }
    if tab.bounding_boxes(css(".pad")).any(box => box.width < 44.0) { faults.push("a small pad") }
    boxes = tab.bounding_boxes(css(".pad, .figures, .tools, .result :is(h2, p, li, button)"))
    faults + misplaced(boxes, width, height) + buttons_by_pads(tab)
  })
}

// The same for the pause menu, which has to show all its buttons without being scrolled.
pub fn pause_menu_faults(tab: BrowserTab) -> List<Text> {
  in_each_window(tab, (width, height) => {
    frame = tab.bounding_box(css("dialog"))
    misplaced(
      tab.bounding_boxes(css("dialog :is(h2, p, dl, button)")),
      min(width, frame.x + frame.width),
      min(height, frame.y + frame.height),
    ) + buttons_by_pads(tab)
  })
}

// Names each button that a thumb on a pad could press. A browser gives a touch to a button that's
// up to 16 pixels away.
fn buttons_by_pads(tab: BrowserTab) -> List<Text> {
  reaches = tab.bounding_boxes(css(".pad")).map(pad => BoundingBox {
    x: pad.x - 16.0,
    y: pad.y - 16.0,
    width: pad.width + 32.0,
    height: pad.height + 32.0,
  })

  var faults = List<Text>()
  for i, button in tab.bounding_boxes(css("button:not(.pad)")) {
    if reaches.any(reach => reach.overlaps(button)) { faults.push("button {i} is by a pad") }
  }

  faults
}

fn misplaced(boxes: [BoundingBox], width: F64, height: F64) -> List<Text> {
  var faults = List<Text>()
  for i, box in boxes {
    if box.x < 0.0 or box.y < 0.0 or box.x + box.width > width or box.y + box.height > height {
      faults.push("box {i} is cut off")
    }

    if boxes[..i].any(other => other.overlaps(box)) { faults.push("box {i} overlaps another") }
  }

  faults
}
