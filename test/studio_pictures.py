#!/usr/bin/env python3
"""Checks every pixel of a rearrangement, and a save that can't draw. A page test can do neither."""
import os, tempfile, time

import chromium
from headings import STUDIO
from notebooks import SLIP

LANDSCAPE, THUMBNAILS = ".easel canvas:last-child", ".thumbnail"

CONTEXTS = """
let canDraw = true
const getContext = HTMLCanvasElement.prototype.getContext
HTMLCanvasElement.prototype.getContext = function (...args) {
  return canDraw ? getContext.apply(this, args) : null
}
"""


def click_and_wait(tab, *labels):
    for label in labels:
        tab.click(label)
        tab.wait(1)


def check_rearranging(tab):
    first, thumbnails = tab.pictures(LANDSCAPE), tab.pictures(THUMBNAILS)
    assert len(first) == 1 and len(thumbnails) == 3
    click_and_wait(tab, "Rearrange")
    rearranged = tab.pictures(LANDSCAPE)
    assert rearranged != first, "The lake didn't change."
    assert tab.pictures(THUMBNAILS) == thumbnails, "The thumbnails changed."
    click_and_wait(tab, "Evening coast")
    assert tab.pictures(LANDSCAPE) != rearranged, "The coast didn't come."
    click_and_wait(tab, "Mountain lake")
    assert tab.pictures(LANDSCAPE) == rearranged, "The rearranged lake didn't come back."

    tab.reload()
    tab.reach(STUDIO)
    assert tab.pictures(LANDSCAPE) == first, "A reload didn't give the first arrangement."


def check_saving(tab, downloads):
    tab.call("Page.setDownloadBehavior", behavior="allow", downloadPath=downloads)
    click_and_wait(tab, "Summer fields", "Wanted")
    tab.run("canDraw = false")
    click_and_wait(tab, "Save picture")
    said = tab.run("document.body.innerText")["value"]
    assert "This browser couldn't make the picture." in said, "The page didn't say that it failed."
    assert os.listdir(downloads) == [], os.listdir(downloads)

    tab.run("canDraw = true")
    click_and_wait(tab, "Save picture")
    while "fields-wanted.png" not in os.listdir(downloads):
        time.sleep(0.05)

    # This gives a second file time to come.
    time.sleep(1)
    assert os.listdir(downloads) == ["fields-wanted.png"], os.listdir(downloads)


with chromium.tabs() as open_tab, tempfile.TemporaryDirectory() as downloads:
    tab = open_tab(CONTEXTS, SLIP)
    tab.resize(1280, 800)
    tab.reach(STUDIO)
    check_rearranging(tab)
    check_saving(tab, downloads)
