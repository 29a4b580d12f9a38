#!/usr/bin/env python3
"""Checks what a restart of the browser's graphics does. A page test can't take a canvas away."""
import chromium
from headings import GHOST, GRAY, MARKED, PAUSED, REST, STARE, STUDIO, WELCOME
from notebooks import SLIP

LOST = "Paused. The picture was lost, so this one will start again from its rest."

COUNTS = """
let counts = {}
for (const name of ["contextlost", "contextrestored"]) {
  addEventListener(name, () => counts[name]++, true)
}
"""

# A browser doesn't restore a canvas whose loss was canceled.
NEVER_RESTORE = "addEventListener('contextlost', it => it.preventDefault(), true)"


def wait_for_every_canvas(tab, event):
    tab.wait_until(f"counts.{event} >= document.querySelectorAll('canvas').length")


def lose_graphics(tab):
    tab.run("counts = {contextlost: 0, contextrestored: 0}")
    tab.call("Browser.crashGpuProcess")
    wait_for_every_canvas(tab, "contextlost")


def expect_pause(tab):
    """The step's screen changes while the graphics are still away."""
    saved = tab.saved_ghosts()
    lose_graphics(tab)
    tab.wait(1)
    wait_for_every_canvas(tab, "contextrestored")
    expect_paused(tab)
    assert tab.saved_ghosts() == saved


def expect_paused(tab):
    assert tab.words() == LOST, f"The page says: {tab.words()}"


def expect_recovery(tab, title):
    """The screen goes on, and every pixel of every canvas comes back."""
    tab.reach(title)
    pictures = tab.pictures()
    lose_graphics(tab)
    wait_for_every_canvas(tab, "contextrestored")
    tab.wait(1)
    assert title in tab.heading(), f'"{title}" led to: {tab.heading()}'
    assert tab.pictures() == pictures, f'On "{title}", the pictures didn\'t come back.'


def check_trial(tab):
    expect_recovery(tab, WELCOME)
    tab.click("Find my ghost colors")
    expect_recovery(tab, REST)
    tab.reach(STARE)
    expect_pause(tab)
    expect_recovery(tab, PAUSED)
    tab.click("Start again")
    tab.wait(8)
    assert tab.heading() == REST
    for _ in range(15):
        tab.wait(1)
        assert (tab.heading(), tab.color(".field canvas", 0.3, 0.5)) == (STARE, "#ff8386")
    tab.wait(1)
    assert tab.heading() == GHOST
    expect_pause(tab)
    tab.click("Start again")
    tab.reach(GHOST)
    for key in ["ArrowLeft"] * 6 + [" "]:
        tab.press(key)
    expect_recovery(tab, MARKED)
    tab.press(" ")
    assert tab.saved_ghosts() == ["#8db8af"]


def check_viewing(tab):
    sky = lambda: tab.color("canvas", 0.01, 0.01)
    expect_recovery(tab, STUDIO)
    assert sky() == "#ef972c"
    tab.click("Watch it bloom")
    expect_recovery(tab, REST)
    tab.reach(STARE)
    expect_pause(tab)
    tab.click("Start again")
    expect_recovery(tab, GRAY)
    assert sky() == "#b9b9b9"
    tab.call("Input.dispatchKeyEvent", type="keyDown", key="ArrowDown")
    expect_recovery(tab, STARE)
    assert sky() == "#ef972c"


def check_picture_that_stays_away(tab):
    tab.reach(STUDIO)
    tab.click("Watch it bloom")
    tab.reach(REST)
    lose_graphics(tab)
    for _ in range(2):
        tab.wait(6)
        assert tab.heading() == REST
        tab.wait(3)
        expect_paused(tab)
        tab.click("Start again")

    # The next stage has a new canvas.
    tab.click("Stop")
    tab.reach(STUDIO)
    tab.click("Watch it bloom")
    tab.reach(GRAY)


for check, setup, matches in [
    (check_trial, "", []),
    (check_viewing, "", SLIP),
    (check_picture_that_stays_away, NEVER_RESTORE, SLIP),
]:
    with chromium.tabs() as open_tab:
        check(open_tab(COUNTS + setup, matches))
