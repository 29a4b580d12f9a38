#!/usr/bin/env python3
"""Checks that no press which the page ignores moves the focus, and so changes what Space does."""
import sys, time

import chromium
from headings import BLOOMED, GHOST, MARKED, TYPICAL_STUDIO, WELCOME

KEEP, REDO, STOP = "footer .primary", "footer .primary + button", "header > button"
WORDS = ["h1", ".progress"]


def click(tab, spot, button="left"):
    mouse = chromium.Mouse(tab, spot)
    mouse.toggle(button)
    mouse.toggle(button)


def right_click(tab, spot):
    click(tab, spot, "right")


def middle_click(tab, spot):
    click(tab, spot, "middle")


def slide_off(tab, spot):
    mouse = chromium.Mouse(tab, spot)
    mouse.toggle("left")
    mouse.move(tab.spot(".dot"))
    mouse.toggle("left")


def tap(tab, *spots):
    fingers = [{"id": id, **spot} for id, spot in enumerate(spots)]
    tab.call("Input.dispatchTouchEvent", type="touchStart", touchPoints=fingers)
    tab.call("Input.dispatchTouchEvent", type="touchEnd", touchPoints=[])
    time.sleep(0.1)


def tap_with_two_fingers(tab, spot):
    tap(tab, spot, tab.spot(".dot"))


def rest_finger(tab, spot):
    with tab.long_press(spot):
        pass


# The footer's buttons take no answer in a screen's first half second, which lasts all through this.
IGNORED = {
    click: [KEEP, REDO, *WORDS],
    tap: [KEEP, REDO, *WORDS],
    tap_with_two_fingers: [KEEP, REDO, *WORDS],
    slide_off: [KEEP, REDO, STOP, *WORDS],
    right_click: [KEEP, REDO, STOP, *WORDS, ".dot", ".pad"],
    middle_click: [KEEP, REDO, STOP, *WORDS, ".dot", ".pad"],
    rest_finger: [REDO, STOP],
}


def has_focus(tab, selector):
    return tab.run(f"document.activeElement.matches('{selector}')")["value"]


def find_faults(tab):
    for focused in ["main", KEEP, REDO]:
        for press, places in IGNORED.items():
            for place in places:
                tab.run(f"document.querySelector('{focused}').focus()")
                press(tab, tab.spot(place))
                if not has_focus(tab, focused):
                    yield f'A {press.__name__} on "{place}" took the focus from "{focused}".'


def check_double_click_into_studio(tab):
    tab.resize(390, 800)
    for label, title in [("Stop", WELCOME), ("Just show", TYPICAL_STUDIO), ("Watch it", BLOOMED)]:
        tab.click(label)
        tab.reach(title)

    mouse = chromium.Mouse(tab, tab.spot("footer .primary"))
    for count in [1, 2]:
        mouse.toggle("left", count)
        mouse.toggle("left", count)
        tab.run("frame()")
    under = "document.elementFromPoint({x}, {y}).matches('aside button')".format(**mouse.spot)
    assert tab.run(under)["value"], "The second click landed on no button of the studio's."
    tab.press(" ")
    tab.wait(1)
    assert tab.heading() == TYPICAL_STUDIO, f"After a double click, Space gave: {tab.heading()}"


with chromium.tabs() as open_tab:
    tab = open_tab()
    tab.resize(1280, 800)
    tab.reach(WELCOME)
    tab.click("Find my ghost colors")
    tab.reach(GHOST)
    tab.press(" ")
    tab.run("frame()")
    faults = list(find_faults(tab))
    tab.wait(1)
    assert tab.heading().startswith(MARKED), f"A press was answered: {tab.heading()}"
    check_double_click_into_studio(tab)

sys.exit("\n".join(faults) or 0)
