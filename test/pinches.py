#!/usr/bin/env python3
"""Checks a trackpad's pinch, and a zoom that stays. A page test has neither."""
import chromium
from headings import GHOST, GRAY, MARKED, REST, STARE, STUDIO
from notebooks import SLIP

RESIZED = "Paused. The picture changed size, so this one will start again from its rest."
TRIAL, VIEWING = "more ghosts", "Watch it bloom"

STEPS = [
    (TRIAL, STARE, True),
    (TRIAL, GHOST, True),
    (VIEWING, STARE, True),
    (TRIAL, REST, False),
    (TRIAL, MARKED, False),
    (VIEWING, GRAY, False),
]

# The picture is as wide as these windows. Each run has one's width and the zoom, as they change.
RUNS = [
    [(800, 1.5), (800, 1.46), (800, 1.41)],
    [(800, 1), (824, 1), (824, 1.03)],
]

# The page hears of a new size at the browser's next real frame, and before this observer does.
SETTLE = "new Promise(resolve => new ResizeObserver(resolve).observe(document.body))"


def pinch_to(tab, scale):
    factor = scale / tab.run("visualViewport.scale")["value"]
    gesture = {"x": 100, "y": 100, "scaleFactor": factor, "gestureSourceType": "mouse"}
    tab.call("Input.synthesizePinchGesture", **gesture)
    expect_zoom(tab, scale)


# This sets the zoom that a pinch would. After a real one of under 5%, Chromium springs back.
def zoom_to(tab, scale):
    tab.call("Emulation.setPageScaleFactor", pageScaleFactor=scale)
    expect_zoom(tab, scale)


def expect_zoom(tab, scale):
    tab.run(SETTLE)
    assert abs(tab.run("visualViewport.scale")["value"] - scale) < 0.01, "The page didn't zoom."


def expect_step(tab, expected, after):
    tab.wait(1)
    seen = tab.words()
    assert seen.startswith(expected), f"After {after}, the page says: {seen}"


def check_trackpad(tab):
    tab.click(TRIAL)
    tab.reach(STARE)
    zoom_to(tab, 1.03)
    expect_step(tab, STARE, "a pinch to 103%")
    tab.wait(7)
    pinch_to(tab, 1.5)
    expect_step(tab, RESIZED, "a pinch to 150%")
    tab.click("Start again")
    tab.wait(23)
    expect_step(tab, GHOST, "a whole stare at 150%")


def go_to(tab, subject, step):
    tab.click("Stop")
    tab.reach(STUDIO)
    tab.click(subject)
    tab.reach(REST)
    if step == MARKED:
        tab.reach(GHOST)
        tab.press(" ")
    tab.reach(step)


def check_every_step(tab):
    """Goes by how wide the picture is on the screen, whatever has made it so."""
    for subject, step, is_fitted in STEPS:
        for run in RUNS:
            widths = []
            for window_width, scale in run:
                tab.resize(window_width, 1000)
                tab.run(SETTLE)
                zoom_to(tab, scale)
                if not widths:
                    go_to(tab, subject, step)
                widths.append(window_width * scale)
                is_spoiled = is_fitted and max(widths) > 1.05 * min(widths)
                expect_step(tab, RESIZED if is_spoiled else step, f'widths of {widths} on "{step}"')


with chromium.tabs() as open_tab:
    tab = open_tab(matches=SLIP)
    tab.resize(1280, 800)
    tab.reach(STUDIO)
    check_trackpad(tab)
    check_every_step(tab)
