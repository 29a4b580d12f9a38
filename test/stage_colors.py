#!/usr/bin/env python3
"""Checks that a browser's color settings leave the stage as it's painted."""
import base64, sys, zlib

import chromium
from headings import BLOOMED, GHOST, GRAY, MARKED, REST, STARE, STUDIO, WELCOME

SETTINGS = {
    "dark mode": {"scheme": "dark"},
    "dark high contrast": {"scheme": "dark", "forced": "active"},
    "light high contrast": {"forced": "active"},
    "automatic darkening": {"scheme": "dark", "auto_dark": True},
}


def set_colors(tab, scheme="light", forced="none", auto_dark=False):
    features = {"prefers-color-scheme": scheme, "forced-colors": forced}
    tab.call("Emulation.setAutoDarkModeOverride", enabled=auto_dark)
    tab.call(
        "Emulation.setEmulatedMedia",
        features=[{"name": name, "value": value} for name, value in features.items()],
    )


def picture(tab):
    """All but the buttons, which rightly get an outline in high contrast."""
    tab.run("document.querySelectorAll('button').forEach(it => it.style.opacity = 0)")
    tab.run("document.getAnimations().forEach(it => it.finish())")
    return base64.b64decode(tab.call("Page.captureScreenshot")["data"])


def corner_color(png):
    pixels, at = b"", 8
    while at < len(png):
        size = int.from_bytes(png[at : at + 4], "big")
        if png[at + 4 : at + 8] == b"IDAT":
            pixels += png[at + 8 : at + 8 + size]
        at += size + 12
    return "#" + zlib.decompress(pixels)[1:4].hex()


def compare(tab, title):
    """The window has to look the same, pixel for pixel, whatever the settings are."""
    tab.reach(title)
    usual = picture(tab)
    for name, settings in SETTINGS.items():
        set_colors(tab, **settings)
        seen = picture(tab)
        if corner_color(seen) != "#aeaeae":
            yield f'With {name}, "{title}" is on {corner_color(seen)} and not gray.'
        elif seen != usual:
            yield f'With {name}, "{title}" looks different.'
    set_colors(tab)


def find_faults(tab):
    tab.reach(WELCOME)
    tab.click("Find my ghost colors")
    for title in [REST, STARE, GHOST]:
        yield from compare(tab, title)
    tab.click("It has faded")
    yield from compare(tab, MARKED)
    tab.click("I saw no color")
    tab.reach(REST)
    tab.click("Stop")
    tab.reach(STUDIO)
    tab.click("Watch it bloom")
    for title in [REST, STARE, GRAY, BLOOMED]:
        yield from compare(tab, title)


with chromium.tabs() as open_tab:
    faults = list(find_faults(open_tab()))

sys.exit("\n".join(faults) or 0)
