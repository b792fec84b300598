#!/usr/bin/env -S python3 -B
"""A race looks the same after the browser has reset its graphics as it would have without that.

Any arguments are flags for Chromium.
"""
import sys

from support.chromium import open_tab

WATCH_CANVASES = """
window.pens = []
window.restorations = 0
const getContext = HTMLCanvasElement.prototype.getContext
HTMLCanvasElement.prototype.getContext = function (...options) {
  this.addEventListener("contextrestored", () => restorations++)
  pens.push(getContext.apply(this, options))
  return pens.at(-1)
}
"""

IS_RESTORED = "restorations > 0 && !pens.some(pen => pen.isContextLost())"


def race_after(tab, mishap):
    """The panels' figures and the picture, just after a pause in which this happened."""
    # A small window is quicker to draw.
    tab.load(160, 120)
    tab.click("Two players")

    # Each crab tips its chimney over, into the middle.
    for key in ["KeyD", "ArrowLeft"]:
        tab.key_down(key)
    tab.play(13)
    tab.resize(700, 400)
    tab.click("Pause")
    tab.play(0.25)

    mishap(tab)
    tab.play(1)
    tab.click("Carry on")
    tab.play(0.25)
    return tab.texts(".figures"), tab.pixels(**tab.box("canvas"))


def restart_gpu(tab):
    tab.run("restorations = 0")
    tab.tell_browser("Browser.crashGpuProcess")
    tab.wait_until(IS_RESTORED)


def restart_gpu_twice_while_drawing(tab):
    """The page goes on drawing while it has no graphics, and is resized meanwhile."""
    for width in [600, 700]:
        tab.run("restorations = 0")
        tab.tell_browser("Browser.crashGpuProcess")
        tab.wait_until("restorations > 0 || pens.some(pen => pen.isContextLost())")
        tab.resize(width, 400)
        while not tab.run(IS_RESTORED):
            tab.play(0.25)


def wipe_canvas(index):
    """A browser gives its canvases back one at a time, each blank and with a new pen's settings."""
    return lambda tab: tab.run(f"pens.filter(pen => pen.canvas.width == 700)[{index}].reset()")


with open_tab(["--disable-gpu-process-crash-limit", *sys.argv[1:]], WATCH_CANVASES) as tab:
    figures, picture = race_after(tab, lambda _: None)
    sheets = tab.run("pens.filter(pen => pen.canvas.width == 700).length")
    mishaps = {
        "a restart of the GPU": restart_gpu,
        "two restarts, with frames in them": restart_gpu_twice_while_drawing,
        **{f"losing canvas {index} alone": wipe_canvas(index) for index in range(sheets)},
    }

    for name, mishap in mishaps.items():
        figures_after, picture_after = race_after(tab, mishap)
        changed = sum(before != after for before, after in zip(picture, picture_after, strict=True))
        assert figures_after == figures, f"after {name}, the panels say {figures_after}"
        assert changed == 0, f"after {name}, {changed} of {len(picture)} pixels have changed"
