// These read the picture back from the canvas.
import test_tabs { BrowserTab, css, open_tab, wait }

with test_tabs

type Hue = pink | blue | hot | dark | pale

// Starts a race in a window where a unit of the scene is one pixel, and waits out the countdown.
fn race() -> BrowserTab {
  tab = open_tab("/")
  tab.resize(1000, 810)
  tab.set_frame_rate(4)
  tab.click("Two players")
  wait(2s)
  tab
}

// The hue around a point of the scene. Averaging evens out the grain and the halftone dots.
fn hue_at(tab: BrowserTab, x: F64, y: F64) -> Hue {
  colors =
    [-2.0, -1.0, 1.0, 2.0].map(step => tab.color_at(css("canvas"), 500.0 + x, 660.0 - y + step))
  (red, green, blue) =
    (colors.sum(it => it.r) / 4, colors.sum(it => it.g) / 4, colors.sum(it => it.b) / 4)
  if red < 120 {
    return if green < 90 { :dark } else { :blue }
  }

  if blue < 90 { :hot } else if green < 170 { :pink } else { :pale }
}

fn pipes(tab: BrowserTab) -> (Hue, Hue) { (hue_at(tab, -129.0, -22.0), hue_at(tab, 129.0, -22.0)) }

test "the picture shows where the water goes: up both pipes, up one, or into the bulge" {
  set_time_limit(3m)
  tab = race()
  wait(500ms)
  expect pipes(tab) == (Hue.hot, Hue.hot)
  tab.key_down("s")
  wait(500ms)
  expect pipes(tab) == (Hue.dark, Hue.hot) and hue_at(tab, 0.0, 50.0) == :pale
  tab.key_down("down")
  wait(1250ms)
  expect pipes(tab) == (Hue.dark, Hue.dark) and hue_at(tab, 0.0, 50.0) == :hot
}

test "each chimney is in its own ink, and only the open one is drawn taller" {
  set_time_limit(3m)
  tab = race()
  tab.key_down("down")
  wait(2250ms)
  expect hue_at(tab, -128.0, 30.0) == :pink and hue_at(tab, 132.0, 17.0) == :blue
  across = List.filled_by(13, i => 8.0 * F64(i - 6))
  expect across.any(x => hue_at(tab, x - 130.0, 112.0) == :pink)
  expect across.count(x => hue_at(tab, x + 130.0, 112.0) == :pale) == 13
}

fn middle_ground(tab: BrowserTab) -> List<Hue> {
  List.filled_by(7, i => hue_at(tab, 12.0 * F64(i - 3), 6.0))
}

test "rubble stays in the picture through a resize, and a new race has a clear seabed" {
  set_time_limit(3m)
  tab = race()
  bare = middle_ground(tab)
  tab.key_down("d")
  tab.key_down("left")
  wait(11s)
  strewn = middle_ground(tab)
  expect strewn.has(:pink) and strewn.has(:blue) and bare.all(hue => hue == :pale)

  for width in [700, 1000] {
    tab.resize(width, 810)
    wait(500ms)
  }

  expect middle_ground(tab) == strewn

  for button in ["Pause", "Quit", "Two players"] { tab.click(button) }
  wait(500ms)
  expect middle_ground(tab) == bare
}
