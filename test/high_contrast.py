#!/usr/bin/env -S python3 -B
"""The title and every heading can be read in a dark high-contrast theme, and in a light one."""
from support.chromium import open_tab

# An open dialog dims the rest of the page.
HEADINGS = """[...(document.querySelector("dialog") ?? document).querySelectorAll("h1, h2, h3, [role=heading]")]
    .filter(heading => !heading.matches(".sr-only"))"""

BOX_OF_LETTERS = """async heading => {
  await Promise.all(document.getAnimations().map(animation => animation.finished))
  heading.scrollIntoView({ block: "nearest" })
  const letters = new Range()
  letters.selectNodeContents(heading)
  const { x, y, width, height } = letters.getBoundingClientRect()
  return { x, y, width, height }
}"""


def luminance(color):
    shares = [channel / 255 for channel in color]
    red, green, blue = [it / 12.92 if it <= 0.04045 else ((it + 0.055) / 1.055) ** 2.4 for it in shares]
    return 0.2126 * red + 0.7152 * green + 0.0722 * blue


def is_readable(pixels):
    """Whether a tenth of these stand out from their usual color, by WCAG's highest ratio."""
    levels = sorted(luminance(color) + 0.05 for color in pixels)
    darkest, usual, lightest = (levels[len(levels) * tenths // 10] for tenths in (1, 5, 9))
    return max(usual / darkest, lightest / usual) >= 7


def finish_race(tab):
    tab.resize(160, 120)
    while not tab.texts(".result"):
        tab.play(2)


def unreadable_headings(tab, expected):
    """Reads every heading that's showing, in an upright window and in a wide one."""
    names = tab.run(f"{HEADINGS}.map(heading => heading.ariaLabel ?? heading.textContent)")
    assert expected in names, f"{expected} isn't among {names}"
    faults = []
    for width, height in [(390, 700), (1280, 800)]:
        tab.resize(width, height)
        tab.play(0.25)
        for index, name in enumerate(names):
            box = tab.run(f"({BOX_OF_LETTERS})({HEADINGS}[{index}])")
            if not is_readable(tab.pixels(**box)):
                faults.append(f"{name} at {width} by {height}")

    return faults


def play_match(tab):
    tab.load(390, 700)
    faults = unreadable_headings(tab, "How to get lunch")
    for button in ["Two players", "Pause"]:
        tab.click(button)
    faults += unreadable_headings(tab, "Paused")
    tab.click("Restart race")
    faults += unreadable_headings(tab, "Restart race")
    tab.click("Home")

    tab.key_down("KeyS")
    for spring in ["The Narrows", "The Hiccup"]:
        finish_race(tab)
        faults += unreadable_headings(tab, "Blue gets lunch!")
        tab.click(spring)

    finish_race(tab)
    return faults + unreadable_headings(tab, "Blue wins the match!")


with open_tab() as tab:
    for theme in ["dark", "light"]:
        tab.tell("Emulation.setEmulatedMedia", features=[
            {"name": "forced-colors", "value": "active"},
            {"name": "prefers-color-scheme", "value": theme},
        ])
        faults = play_match(tab)
        assert not faults, f"in the {theme} theme, these can't be read: {faults}"
