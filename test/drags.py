#!/usr/bin/env python3
"""Checks drags with the mouse's other buttons, and with lost releases. A page test has neither."""
import chromium

SWATCH = """{
  const canvas = document.querySelector('.field canvas')
  const pixel = canvas.getContext('2d').getImageData(canvas.width * 0.7, canvas.height / 2, 1, 1)
  '#' + [...pixel.data.slice(0, 3)].map(it => it.toString(16).padStart(2, 0)).join('')
}"""


def expect_swatch(tab, expected, after):
    tab.wait(1)
    swatch = tab.run(SWATCH)["value"]
    assert swatch == expected, f"After {after}, the swatch is {swatch} and not {expected}."


def check_middle_button(tab):
    mouse = chromium.Mouse(tab, tab.spot(".dot"))
    mouse.toggle("left")
    mouse.move_by(-80, 0)
    mouse.toggle("middle")
    mouse.toggle("left")
    mouse.move_by(0, 80)
    mouse.toggle("middle")
    expect_swatch(tab, "#8db8af", "a move with just the middle button")
    mouse.toggle("left")
    mouse.move_by(80, 0)
    mouse.toggle("left")
    expect_swatch(tab, "#aeaeae", "a new drag")


with chromium.tabs() as open_tab:
    tab = open_tab()
    tab.resize(1280, 800)
    tab.reach("Colors That Are")
    tab.click("Find my ghost colors")
    tab.reach("Match the ghost")
    check_middle_button(tab)
