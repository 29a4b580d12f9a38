#!/usr/bin/env python3
"""Checks the mouse's other buttons, and long presses, on a landscape. A page test has neither."""
import chromium
from headings import GRAY, STARE, TYPICAL_STUDIO, WELCOME

SPOT, HEADER = {"x": 500, "y": 300}, {"x": 500, "y": 20}


def expect_menus(tab, expected):
    menus = tab.take_menus()
    assert menus == expected, f'On "{tab.heading()}", the menus were {menus}.'


def expect_heading(tab, expected, after):
    tab.wait(1)
    assert tab.heading() == expected, f"After {after}, the page says: {tab.heading()}"


with chromium.tabs() as open_tab:
    tab = open_tab()
    mouse = chromium.Mouse(tab, SPOT)
    tab.reach(WELCOME)
    tab.click("Just show me")
    tab.reach(TYPICAL_STUDIO)
    tab.click("Watch it bloom")
    tab.reach(STARE)
    with tab.long_press(SPOT):
        tab.wait(1)
    expect_menus(tab, ["refused"])

    # The main button is down from the stare, so it does nothing, whatever else the mouse does.
    mouse.toggle("left")
    tab.reach(GRAY)
    mouse.move({"x": 520, "y": 310})
    expect_heading(tab, GRAY, "a drag from the stare")
    for button in ["middle", "middle", "left"]:
        mouse.toggle(button)
        expect_heading(tab, GRAY, f"a drag from the stare, and the {button} button")

    # Each run presses both buttons and releases them, and together they take every order.
    for other in ["right", "middle"]:
        for first, second in [("left", other), (other, "left")]:
            for run in [[first, second, first, second], [first, second, second, first]]:
                for count, button in enumerate(run, 1):
                    mouse.toggle(button)
                    expect_heading(tab, STARE if mouse.buttons & 1 else GRAY, run[:count])

    expect_menus(tab, ["refused"] * 4)

    # Wherever another button went down first, the main one can be let go off the picture.
    for start in [SPOT, HEADER]:
        mouse.move(start)
        mouse.toggle("middle")
        mouse.move(SPOT)
        mouse.toggle("left")
        expect_heading(tab, STARE, f"both buttons, from {start}")
        mouse.move(HEADER)
        expect_heading(tab, STARE, f"dragging both buttons off, from {start}")
        mouse.toggle("left")
        mouse.toggle("middle")
        expect_heading(tab, GRAY, f"letting go of both buttons off the picture, from {start}")

    with tab.long_press(SPOT):
        expect_heading(tab, STARE, "a long press began")
    expect_heading(tab, GRAY, "a long press ended")
    expect_menus(tab, ["refused"])

    # A trial's field keeps its menu.
    tab.click("Stop")
    tab.reach(TYPICAL_STUDIO)
    tab.click("Find my ghost colors")
    tab.reach(STARE)
    with tab.long_press(SPOT):
        tab.wait(1)
    expect_menus(tab, ["opened"])
