#!/usr/bin/env -S python3 -B
"""The title and every heading can be read in a dark high-contrast theme, and in a light one."""
from support.chromium import open_tab


def luminance(color):
    shares = [channel / 255 for channel in color]
    red, green, blue = [it / 12.92 if it <= 0.04045 else ((it + 0.055) / 1.055) ** 2.4 for it in shares]
    return 0.2126 * red + 0.7152 * green + 0.0722 * blue


def is_readable(tab, selector):
    """Whether a tenth of an element stands out from its usual color, by WCAG's highest ratio."""
    levels = sorted(luminance(color) + 0.05 for color in tab.pixels(**tab.box(selector)))
    darkest, usual, lightest = (levels[len(levels) * tenths // 10] for tenths in (1, 5, 9))
    return max(usual / darkest, lightest / usual) >= 7


def finish_race(tab):
    tab.resize(160, 120)
    while not tab.texts(".result"):
        tab.play(2)


def check(tab, heading):
    tab.resize(390, 700)
    tab.play(0.25)
    assert is_readable(tab, f'[aria-label="{heading}"] svg'), f"{heading} can't be read"


with open_tab() as tab:
    for theme in ["dark", "light"]:
        tab.tell("Emulation.setEmulatedMedia", features=[
            {"name": "forced-colors", "value": "active"},
            {"name": "prefers-color-scheme", "value": theme},
        ])
        tab.load(390, 700)
        check(tab, "Sit on the Vent")
        tab.click("Two players")
        tab.key_down("KeyS")
        for spring in ["The Narrows", "The Hiccup"]:
            finish_race(tab)
            check(tab, "Blue gets lunch!")
            tab.click(spring)

        finish_race(tab)
        check(tab, "Blue wins the match!")
