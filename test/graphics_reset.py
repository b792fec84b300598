#!/usr/bin/env -S python3 -B
"""A race looks the same after the browser has reset its graphics as it would have without that."""
from support.chromium import open_tab

WATCH_CANVASES = """
window.pens = []
window.restorations = 0
const getContext = HTMLCanvasElement.prototype.getContext
HTMLCanvasElement.prototype.getContext = function (...options) {
  this.addEventListener("contextrestored", () => restorations++)
  pens.push(getContext.apply(this, options))
  return pens.at(-1)
}
"""


def race_after(tab, mishap):
    """The panels' figures and the picture, just after a pause in which this happened."""
    # A small window is quicker to draw.
    tab.load(160, 120)
    tab.click("Two players")

    # Each crab tips its chimney over, into the middle.
    for key in ["KeyD", "ArrowLeft"]:
        tab.key_down(key)
    tab.play(13)
    tab.resize(700, 400)
    tab.click("Pause")
    tab.play(0.25)

    mishap(tab)
    tab.play(1)
    tab.click("Carry on")
    tab.play(0.25)
    return tab.texts(".figures"), tab.pixels(**tab.box("canvas"))


def restart_gpu(tab):
    tab.run("restorations = 0")
    tab.tell_browser("Browser.crashGpuProcess")
    tab.wait_until("restorations > 0 && !pens.some(pen => pen.isContextLost())")


def check(tab, mishaps):
    figures, picture = race_after(tab, lambda _: None)
    for name, mishap in mishaps.items():
        figures_after, picture_after = race_after(tab, mishap)
        changed = sum(before != after for before, after in zip(picture, picture_after, strict=True))
        assert figures_after == figures, f"after {name}, the panels say {figures_after}"
        assert changed == 0, f"after {name}, {changed} of {len(picture)} pixels have changed"


with open_tab(before_the_page=WATCH_CANVASES) as tab:
    check(tab, {"a restart of the GPU": restart_gpu})
