#!/usr/bin/env python3
"""Checks a freeze that comes just as a step ends. A page test always has a frame before a press."""
import chromium
from headings import GHOST, PAUSED, STARE, WELCOME

FREEZE = "now += 5000"

with chromium.tabs() as open_tab:
    tab = open_tab()
    tab.reach(WELCOME)
    tab.click("Find my ghost colors")

    tab.reach(STARE)
    tab.wait(14)
    tab.run(FREEZE)
    tab.wait(1)
    assert tab.heading() == PAUSED, f"A freeze as the stare ended led to: {tab.heading()}"

    tab.click("Start again")
    tab.reach(GHOST)
    tab.run(FREEZE)
    tab.click("It has faded")
    tab.wait(1)
    assert tab.heading() == PAUSED, f"A freeze just before the mark led to: {tab.heading()}"

    tab.click("Start again")
    tab.reach(GHOST)
    tab.click("It has faded")
    tab.run(FREEZE)
    tab.wait(1)
    assert tab.heading() == "It lasted 1.0 s", f"A freeze after the mark led to: {tab.heading()}"
