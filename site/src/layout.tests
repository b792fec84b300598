// Everything fits, and nothing is in the way, in windows of every shape.
import test_tabs { BoundingBox, css, open_tab, wait }
import ./helpers/page {
  FixedSeed, countdown, desktop, finish_race, offers, pause_buttons, small_phone, start_match,
}
import ./helpers/picture { Picture }
import ./helpers/watching { watch }
import ./helpers/windows { in_each_window, pause_menu_faults, race_screen_faults }
import ./rules/race { Race }
import ./rules/side { Side }
import ./rules/vector { Vector }
import ./rules/venue { Venue }
import ./seeds { Seeds }

with test_tabs
with Seeds = FixedSeed { seed: 1 }

test "the menus and the pads fit on a phone, either way up" {
  (width, height) = each((320, 480), (480, 320), (360, 640), (667, 375), (844, 390))
  tab = open_tab("/")
  tab.resize(width, height)
  for box in tab.bounding_boxes(css(".poster, .leaflet")) {
    expect box.x >= 0.0 and box.x + box.width <= F64(width)
  }

  tab.click("Play the computer")
  for box in tab.bounding_boxes(css(".poster button")) {
    expect box.x >= 0.0 and box.x + box.width <= F64(width) and box.y + box.height <= F64(height)
  }

  tab.click("Sharp")
  for box in tab.bounding_boxes(css(".pad")) {
    expect box.width >= 44.0 and box.x >= 0.0
    expect box.x + box.width <= F64(width) and box.y + box.height <= F64(height)
  }

  tab.click("Pause")
  (menu, quit) = (tab.bounding_box(css("dialog")), tab.bounding_box("Quit"))
  expect menu.y >= 0.0 and quit.y + quit.height <= min(menu.y + menu.height, F64(height))
}

test "in a low window, the instructions can be scrolled to their end" {
  tab = open_tab("/")
  tab.resize(568, 320)
  tab.scroll_by(css(".poster"), 0.0, 300.0)
  expect tab.bounding_boxes(css("dd")).all(box => box.y + box.height <= 320.0)
}

test "in any window, the race has most of the height, and the panels and the result fit" {
  set_time_limit(5m)
  tab = start_match(desktop, against: "Dozy")
  wait(countdown)
  tab.resize(390, 700)
  finish_race(tab, [])
  expect race_screen_faults(tab) == []
}

test "the pause menu's buttons and the choice of springs fit in any window" {
  set_time_limit(10m)
  tab = start_match(small_phone)
  finish_race(tab, ["down", "s"])
  tab.click("The Narrows")
  tab.click("Pause")
  expect pause_buttons(tab).size == 3 and pause_menu_faults(tab) == []
  tab.click("Restart race")
  expect offers(tab).size == 3 and pause_menu_faults(tab) == []
}

test "on a phone, the worms heckle in a caption" {
  tab = start_match(desktop)
  wait(countdown)
  tab.resize(390, 700)
  tab.key_down("down")
  wait(400ms)
  expect tab.texts(css(".heckle")) == ["“Oh, how generous!”"]
}

fn is_covered(covers: [BoundingBox], pixel: (F64, F64)) -> Bool {
  (x, y) = pixel
  covers.any(box => box.x <= x <= box.x + box.width and box.y <= y <= box.y + box.height)
}

// Names each part of a race's countdown that's off the canvas, under a control, or not drawn.
fn missing_parts(picture: Picture) -> List<Text> {
  covers = picture.tab.bounding_boxes(css(".panel, .tools"))
  (line, vent) = (picture.venue.lunch_height, F64(picture.venue.vent_offset))
  parts = [
    ("the submarine", 5.0, line + 145.0), ("its tower", 0.0, line + 169.0),
    ("the line", -212.0, line), ("the line", 212.0, line), ("pink", -vent, 72.0),
    ("blue", vent, 72.0), ("pink's pipe", 1.0 - vent, -22.0), ("blue's pipe", vent - 1.0, -22.0),
    ("the chamber", 40.0, -92.0), ("the feed", 0.0, -138.0),
  ]

  parts
    .filter(((name, across, up)) => {
      point = Vector(across, up)
      is_drawn = [-1.0, 0.0, 1.0].any(slip => {
        color = picture.color_at(point, slip: slip)
        if name == "blue" {
          color.r < 120 and color.g > 90
        } else {
          color.r > 200 and min(color.g, color.b) < 170
        }
      })

      not is_drawn or is_covered(covers, picture.on_sheet(point))
    })
    .map(((name, _, _)) => Text(name))
}

test "the Ruins shows everything from the plumbing to the submarine, even in the smallest window" {
  set_time_limit(10m)
  var watched = watch(:ruins)
  for (width, height) in [(320, 480), (480, 320), (667, 375), (844, 390), (680, 560), (1024, 768)] {
    watched.tab.resize(width, height)
    watched.play(0.25)
    expect (width, missing_parts(watched.picture())) == (width, [])
  }

  expect race_screen_faults(watched.tab) == []
}

// The edges of both chimneys, their crabs, their pipes and each rock, and the top of the gauge.
fn outline_of(race: Race) -> List<Vector> {
  var points: List<Vector> = [Vector(0.0, -66.0)]
  for side in Side.all {
    chimney = race.climbers.of(side).chimney
    for hand in [-1.0, 1.0] {
      for joint in chimney.spine() { points.push(joint.at + Vector(55.0 * hand, 0.0)) }
      points.push(Vector(F64(chimney.vent_x) + 24.0 * hand, -40.0))
      for piece in race.seabed.rubble {
        end = Vector(hand * F64(piece.width) / 2.0, 0.0).turned(F64(piece.degrees).to_radians())
        points.push(Vector(F64(piece.x), F64(piece.y) - 8.0) + end)
      }
    }
  }

  points
}

test "on a phone on its side, the panels hide nothing while pink sits until blue's chimney snaps" {
  set_time_limit(10m)
  venue = each(Venue.all)
  var watched = watch(venue, keys: [:s])
  tab = watched.tab
  for width in [667, 480] {
    tab.resize(width, 320)
    watched.restart(venue)
    watched.play(0.25)
    expect (width, missing_parts(watched.picture())) == (width, [])
    while not watched.twin.race.seabed.rubble.any(piece => piece.side == :blue)
        or watched.is_commotion() {
      watched.play(0.5)
      (picture, panels) = (watched.picture(), tab.bounding_boxes(css(".panel")))
      for point in outline_of(watched.twin.race) {
        expect not is_covered(panels, picture.on_sheet(point))
      }
    }
  }
}

// All of the canvas that a race can use: the water, the 40 cm of ground that a rock on its end can
// stick into, and the plumbing below that.
fn race_areas(picture: Picture) -> List<BoundingBox> {
  sheet = picture.sheet
  (left, ground) = picture.on_sheet(Vector(-160.0, -40.0))
  [
    BoundingBox { ..sheet, height: ground },
    BoundingBox { ..sheet, x: left, width: sheet.width - 2.0 * left },
  ]
}

test "in any window and at any spring, a race has most of the height, and the panels are clear of it" {
  set_time_limit(10m)
  venue = each(Venue.all)
  tab = watch(venue).tab
  tab.resize(small_phone.width, small_phone.height)
  wait(countdown)
  faults = in_each_window(tab, (width, height) => {
    picture = Picture(tab, venue)
    sheet = picture.sheet
    expect (sheet.x, sheet.y, sheet.width) == (0.0, 0.0, width)
      and height / 2.0 < sheet.height <= height
    covers = tab.bounding_boxes(css(".panel, .pad, .figures"))
    is_hidden = race_areas(picture).any(area => covers.any(box => box.overlaps(area)))
    if is_hidden { ["a panel is in the way"] } else { [] }
  })

  expect faults == []
}
