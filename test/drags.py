#!/usr/bin/env python3
"""Checks drags with the mouse's other buttons, and with lost releases. A page test has neither."""
import random

import chromium
from headings import GHOST, MARKED, WELCOME

PUCK = "['left', 'top'].map(it => parseFloat(document.querySelector('.puck').style[it])).join()"


def expect_swatch(tab, expected, after):
    tab.wait(1)
    swatch = tab.color(".field canvas", 0.7, 0.5)
    assert swatch == expected, f"After {after}, the swatch is {swatch} and not {expected}."


def check_middle_button(tab):
    mouse = chromium.Mouse(tab, tab.spot(".dot"))
    mouse.toggle("left")
    mouse.move_by(-80, 0)
    mouse.toggle("middle")
    mouse.toggle("left")
    mouse.move_by(0, 80)
    mouse.toggle("middle")
    expect_swatch(tab, "#8db8af", "a move with just the middle button")
    mouse.toggle("left")
    mouse.move_by(80, 0)
    mouse.toggle("left")
    expect_swatch(tab, "#aeaeae", "a new drag")


def aim_of(tab):
    left, top = map(float, tab.run(PUCK)["value"].split(","))
    return complex(left - 50, 50 - top) * 2.4


def check_any_mix(tab, chance):
    """Keeps its own aim, which follows just the main button's drags from the field or the disc."""
    point = lambda spot: complex(spot["x"], -spot["y"])
    center, rim = point(tab.spot(".pad")), point(tab.spot(".pad", across=1))
    mouse = chromium.Mouse(tab, tab.spot("h1"))
    under, dragged, aim, steps = "h1", None, aim_of(tab), []
    for _ in range(400):
        step = chance.choice(["move"] * 6 + ["left"] * 4 + ["middle", "right", "away", "unheard"])
        was_at, had_buttons = point(mouse.spot), mouse.buttons

        # A release that the page never hears of shows only in the next move.
        if step == "unheard" or (step == "away" and chance.random() < 0.5):
            mouse.buttons = 0
        if step == "away":
            tab.run("dispatchEvent(new Event('blur'))")
        if step in mouse.BITS:
            mouse.toggle(step)
        else:
            under = chance.choice([".field", ".field", ".pad", ".pad", "h1"])
            mouse.move(tab.spot(under, chance.uniform(0.2, 0.8), chance.uniform(0.2, 0.8)))

        if step == "away" or not mouse.buttons:
            dragged = None
        elif step == "left" and not had_buttons:
            dragged = under
        if mouse.buttons & 1 and dragged == ".field":
            aim += (point(mouse.spot) - was_at) * 0.6
        if mouse.buttons & 1 and dragged == ".pad":
            aim = (point(mouse.spot) - center) * 120 / abs(rim - center)
        aim *= 120 / max(abs(aim), 120)

        steps.append(f"{step} on {under}")
        seen = aim_of(tab)
        assert abs(seen - aim) < 1, f"After {steps[-6:]}, the aim is {seen:.0f} and not {aim:.0f}."


with chromium.tabs() as open_tab:
    tab = open_tab()
    tab.resize(1280, 800)
    tab.reach(WELCOME)
    tab.click("Find my ghost colors")
    tab.reach(GHOST)
    check_middle_button(tab)
    tab.press(" ")
    tab.reach(MARKED)
    check_any_mix(tab, random.Random(1))
