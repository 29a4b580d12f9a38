#!/usr/bin/env python3
"""Checks what a restart of the browser's graphics does. A page test can't take a canvas away."""
import time

import chromium

LOST = "The picture was lost, so this one will start again from its rest."
STARE, GHOST = "Keep your eyes on the dot", "Match the ghost"

COUNTS = """
let counts = {contextlost: 0, contextrestored: 0}
for (const name in counts) addEventListener(name, () => counts[name]++, true)
"""


def wait_for_every_canvas(tab, event):
    while tab.run(f"counts.{event} < document.querySelectorAll('canvas').length")["value"]:
        time.sleep(0.05)


def restart_graphics(tab):
    tab.call("Browser.crashGpuProcess")
    wait_for_every_canvas(tab, "contextlost")
    wait_for_every_canvas(tab, "contextrestored")


def expect_paused(tab):
    words = tab.run("document.querySelector('footer p').textContent")["value"]
    assert (tab.heading(), words) == ("Paused", LOST), f"The page says: {tab.heading()}. {words}"
    assert tab.saved_ghosts() == []


def check_stare(tab):
    tab.click("Find my ghost colors")
    tab.reach(STARE)
    restart_graphics(tab)
    tab.wait(1)
    expect_paused(tab)
    tab.click("Start again")
    tab.wait(8)
    assert tab.heading() == "Rest your eyes"
    for _ in range(15):
        tab.wait(1)
        assert (tab.heading(), tab.color(".field canvas", 0.3, 0.5)) == (STARE, "#ff8386")
    tab.wait(1)
    assert tab.heading() == GHOST


with chromium.tabs() as open_tab:
    tab = open_tab(COUNTS)
    tab.reach("Colors That Are")
    check_stare(tab)
