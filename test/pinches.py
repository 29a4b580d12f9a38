#!/usr/bin/env python3
"""Checks a trackpad's pinch, and a zoom that stays. A page test has neither."""
import chromium

RESIZED = "Paused. The picture changed size, so this one will start again from its rest."
REST, STARE, GHOST = "Rest your eyes", "Keep your eyes on the dot", "Match the ghost"

# The page hears of a new size at the browser's next real frame, and before this observer does.
SETTLE = "new Promise(resolve => new ResizeObserver(resolve).observe(document.body))"


def pinch_to(tab, scale):
    factor = scale / tab.run("visualViewport.scale")["value"]
    gesture = {"x": 100, "y": 100, "scaleFactor": factor, "gestureSourceType": "mouse"}
    tab.call("Input.synthesizePinchGesture", **gesture)
    tab.run(SETTLE)
    assert abs(tab.run("visualViewport.scale")["value"] - scale) < 0.01, "The page didn't zoom."


def expect_step(tab, expected, after):
    tab.wait(1)
    words = tab.run("document.querySelector('footer p').textContent")["value"]
    seen = f"{tab.heading()}. {words}"
    assert seen.startswith(expected), f"After {after}, the page says: {seen}"


def check_trackpad(tab):
    tab.click("Find my ghost colors")
    tab.reach(STARE)
    pinch_to(tab, 1.03)
    expect_step(tab, STARE, "a pinch to 103%")
    tab.wait(7)
    pinch_to(tab, 1.5)
    expect_step(tab, RESIZED, "a pinch to 150%")
    tab.click("Start again")
    tab.wait(23)
    expect_step(tab, GHOST, "a whole stare at 150%")


with chromium.tabs() as open_tab:
    tab = open_tab()
    tab.resize(1280, 800)
    tab.reach("Colors That Are")
    check_trackpad(tab)
