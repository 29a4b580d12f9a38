#!/usr/bin/env python3
"""Checks that the studio's color codes are whole. A page test can't see where a line breaks."""
import sys

import chromium
from headings import STUDIO
from notebooks import SLIP

# A table puts dots after whatever runs into a cell's padding.
FAULTS = """{
  const page = document.documentElement, samples = [...document.querySelectorAll('.sample')]
  const faults = samples.map(sample => {
    const code = new Range(), cell = sample.closest('td'), box = cell.getBoundingClientRect()
    code.selectNode(sample.lastChild)
    const lines = code.getClientRects()
    const edge = box.right - parseFloat(getComputedStyle(cell).paddingRight)
    if (lines.length != 1) return `${code} is on ${lines.length} lines`
    if (lines[0].right > edge + 0.01) return `${code} runs out of its cell`
  })
  if (samples.length == 0) faults.push('there are no codes')
  for (const box of [page, ...document.querySelectorAll('.data-table')]) {
    if (box.scrollWidth > box.clientWidth) faults.push(`a ${box.tagName} scrolls sideways`)
  }
  faults.find(Boolean) ?? ''
}"""

# Its row has the longest name and time, and is doubtful.
LONGEST_WORDS = (0x123456, 0xD999AC, 60000)


def find_faults(tab, widths):
    tab.reach(STUDIO)
    for width in widths:
        tab.resize(width, 800)
        if fault := tab.run(FAULTS)["value"]:
            yield f"At a width of {width}, {fault}."


with chromium.tabs() as open_tab:
    faults = list(find_faults(open_tab(matches=SLIP), [*range(320, 1400), 1920, 3840]))

    # A touch screen has larger buttons, and its scroll bars take no room.
    tab = open_tab(matches=SLIP + [LONGEST_WORDS])
    tab.call("Emulation.setTouchEmulationEnabled", enabled=True)
    tab.call("Emulation.setScrollbarsHidden", hidden=True)
    faults += find_faults(tab, range(320, 1400, 5))

sys.exit("\n".join(faults) or 0)
