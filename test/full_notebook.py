#!/usr/bin/env python3
"""Checks a slip, a vouch and a hold, with a notebook that nearly fills the browser's storage."""
import chromium
from headings import GRAY, STARE, STUDIO
from notebooks import SLIP

CORAL, GREEN, BLUE, GOLD = [(color, ghost, 5000) for color, ghost, _ in SLIP[:4]]
MATCHES = [[CORAL, GREEN, GOLD][i % 3] for i in range(35000)] + [BLUE]

with chromium.tabs() as open_tab:
    tab = open_tab(matches=MATCHES)
    tab.reach(STUDIO)
    words = tab.run("document.querySelector('aside').textContent")["value"]
    assert "35,000 matches of yours. 1 match was left out" in words, words
    assert "Check 1 doubtful color" in words, words

    # Only the rows in view are drawn, and the slip's is the last.
    while not tab.run("document.querySelector('.verdict') !== null")["value"]:
        tab.run("document.querySelector('#paints').scrollIntoView({block: 'end'})")
        tab.wait(1)

    tab.click("Use it anyway")
    tab.wait(1)
    words = tab.run("document.querySelector('aside').textContent")["value"]
    assert "35,001 matches of yours." in words and "Check" not in words, words
    assert tab.run("JSON.parse(localStorage.notebook).matches.at(-1).is_vouched")["value"]

    # A hold brings back every pixel of the stare, and saves nothing.
    notebook = tab.run("localStorage.notebook")
    tab.click("Watch it bloom")
    tab.reach(STARE)
    stared_at = tab.pictures()
    tab.reach(GRAY)
    assert tab.pictures() != stared_at, "The picture didn't turn gray."
    tab.call("Input.dispatchKeyEvent", type="keyDown", key="ArrowDown")
    tab.wait(1)
    assert tab.pictures() == stared_at, "The hold didn't give the picture that was stared at."
    assert tab.run("localStorage.notebook") == notebook, "The hold changed the notebook."
