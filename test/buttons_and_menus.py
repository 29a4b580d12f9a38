#!/usr/bin/env python3
"""Checks the mouse's other buttons, and long presses, on a landscape. A page test has neither."""
import time

import chromium

PAINTED, GRAY = "Keep your eyes on the dot", "Keep looking at the dot"

# This notes whether each menu would have opened, and then keeps it shut.
MENUS = """
let menus = []
addEventListener("contextmenu", event => {
  menus.push(event.defaultPrevented ? "refused" : "opened")
  event.preventDefault()
})
"""
SPOT, HEADER = {"x": 500, "y": 300}, {"x": 500, "y": 20}


def expect_menus(tab, expected):
    menus = tab.run("menus.splice(0).join()")["value"]
    assert menus == expected, f'On "{tab.heading()}", the menus were [{menus}].'


# Chromium takes a touch for a long press only while it's standing in for a phone.
def long_press(tab):
    tab.call("Emulation.setEmitTouchEventsForMouse", enabled=True, configuration="mobile")
    finger = {"button": "left", "clickCount": 1, **SPOT}
    tab.call("Input.emulateTouchFromMouseEvent", type="mousePressed", **finger)
    while not tab.run("menus.length")["value"]:
        time.sleep(0.1)
    tab.wait(1)
    heading = tab.heading()
    tab.call("Input.emulateTouchFromMouseEvent", type="mouseReleased", **finger)
    tab.wait(1)
    tab.call("Emulation.setEmitTouchEventsForMouse", enabled=False)
    return heading


def expect_heading(tab, expected, after):
    tab.wait(1)
    assert tab.heading() == expected, f"After {after}, the page says: {tab.heading()}"


with chromium.tabs() as open_tab:
    tab = open_tab(MENUS)
    mouse = chromium.Mouse(tab, SPOT)
    tab.reach("Colors That Are")
    tab.click("Just show me")
    tab.reach("Painted for")
    tab.click("Watch it bloom")
    tab.reach(PAINTED)
    long_press(tab)
    expect_menus(tab, "refused")

    # The main button is down from the stare, so it does nothing, whatever else the mouse does.
    mouse.toggle("left")
    tab.reach(GRAY)
    mouse.move({"x": 520, "y": 310})
    expect_heading(tab, GRAY, "a drag from the stare")
    for button in ["middle", "middle", "left"]:
        mouse.toggle(button)
        expect_heading(tab, GRAY, f"a drag from the stare, and the {button} button")

    # Each run presses both buttons and releases them, and together they take every order.
    for other in ["right", "middle"]:
        for first, second in [("left", other), (other, "left")]:
            for run in [[first, second, first, second], [first, second, second, first]]:
                for count, button in enumerate(run, 1):
                    mouse.toggle(button)
                    expect_heading(tab, PAINTED if mouse.buttons & 1 else GRAY, run[:count])

    expect_menus(tab, ",".join(["refused"] * 4))

    # Wherever another button went down first, the main one can be let go off the picture.
    for start in [SPOT, HEADER]:
        mouse.move(start)
        mouse.toggle("middle")
        mouse.move(SPOT)
        mouse.toggle("left")
        expect_heading(tab, PAINTED, f"both buttons, from {start}")
        mouse.move(HEADER)
        expect_heading(tab, PAINTED, f"dragging both buttons off, from {start}")
        mouse.toggle("left")
        mouse.toggle("middle")
        expect_heading(tab, GRAY, f"letting go of both buttons off the picture, from {start}")

    assert long_press(tab) == PAINTED, "A long press didn't hold the picture."
    expect_heading(tab, GRAY, "a long press")
    expect_menus(tab, "refused")

    # A trial's field keeps its menu.
    tab.click("Stop")
    tab.reach("Painted for")
    tab.click("Find my ghost colors")
    tab.reach(PAINTED)
    long_press(tab)
    expect_menus(tab, "opened")
