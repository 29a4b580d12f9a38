#!/usr/bin/env python3
"""Checks when the page keeps the screen awake, against a stand-in for the browser's wake lock."""
import chromium
from headings import BLOOMED, GHOST, GRAY, MARKED, PAUSED, REST, STARE, TYPICAL_STUDIO, WELCOME

# As in a browser, a hidden page loses its locks and is refused new ones.
WAKE_LOCK = """
let locks = new Set(), isHidden = false, answer = () => {}
Object.defineProperty(Document.prototype, "hidden", { get: () => isHidden })
Object.defineProperty(Document.prototype, "visibilityState", {
  get: () => isHidden ? "hidden" : "visible",
})
function setHidden(value) {
  isHidden = value
  if (isHidden) locks.clear()
  document.dispatchEvent(new Event("visibilitychange", { bubbles: true }))
}
const refuse = () => { throw new DOMException("No", "NotAllowedError") }
WakeLock.prototype.request = async type => {
  if (isHidden || type != "screen") refuse()
  await answer()
  const lock = { release: async () => { locks.delete(lock) } }
  locks.add(lock)
  return lock
}
"""


def begin(open_tab, setup):
    tab = open_tab(WAKE_LOCK + setup)
    tab.reach(WELCOME)
    expect_locks(tab, 0)
    tab.click("Find my ghost colors")
    tab.reach(REST)
    return tab


def expect_locks(tab, count):
    held = tab.run("locks.size")["value"]
    assert held == count, f'On "{tab.heading()}", {held} locks are held and not {count}.'


def hide_and_show(tab):
    tab.run("setHidden(true)")
    tab.run("setHidden(false)")


def check_each_screen(tab):
    expect_locks(tab, 1)
    for interrupt in [hide_and_show, lambda tab: tab.run("dispatchEvent(new Event('blur'))")]:
        interrupt(tab)
        tab.reach(PAUSED)
        expect_locks(tab, 0)
        tab.click("Start again")
        tab.reach(REST)
        expect_locks(tab, 1)

    tab.reach(GHOST)
    expect_locks(tab, 1)
    tab.click("It has faded")
    tab.reach(MARKED)
    hide_and_show(tab)
    tab.wait(1)
    expect_locks(tab, 1)
    tab.click("Stop")
    tab.reach(WELCOME)
    expect_locks(tab, 0)

    tab.click("Just show me")
    tab.reach(TYPICAL_STUDIO)
    expect_locks(tab, 0)
    tab.click("Watch it bloom")
    for title in [REST, STARE, GRAY, BLOOMED]:
        tab.reach(title)
        expect_locks(tab, 1)
    tab.click("See the prediction")
    tab.reach(TYPICAL_STUDIO)
    expect_locks(tab, 0)


def check_late_grant(tab):
    tab.click("Stop")
    tab.reach(WELCOME)
    tab.run("grant()")
    tab.wait(1)
    expect_locks(tab, 0)


def check_silence(tab):
    tab.reach(STARE)
    said = " ".join(tab.run("document.body.innerText")["value"].split())
    usual = "Ghost 1 of 6 Stop Keep your eyes on the dot Blink if you need to, but don't look away."
    assert said == usual, f"Without a lock, the page says: {said}"


with chromium.tabs() as open_tab:
    check_each_screen(begin(open_tab, ""))
    check_late_grant(begin(open_tab, "answer = () => new Promise(resolve => grant = resolve)"))
    check_silence(begin(open_tab, "answer = refuse"))
    check_silence(begin(open_tab, "delete Navigator.prototype.wakeLock"))
