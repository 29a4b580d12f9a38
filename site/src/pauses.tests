// What spoils a step of a trial or a viewing, and what doesn't.
import test_tabs { BrowserTab, css, wait }
import ./helpers { heading, mark_fade, open_page, reach, saved_matches }

with test_tabs

const resized = "The picture changed size, so this one will start again from its rest."

fn expect_paused(tab: BrowserTab, why: Str) {
  expect heading(tab) == "Paused" and tab.is_visible(why) and saved_matches(tab).is_empty()
}

fn open_on_phone(button: Str) -> BrowserTab {
  tab = open_page()
  tab.resize(390, 800)
  tab.click(button)
  tab
}

test "turning the phone late in a stare pauses it, and a whole rest follows" {
  tab = open_on_phone("Find my ghost colors")
  wait(20s)
  tab.resize(800, 390)
  wait(1s)
  expect_paused(tab, resized)
  tab.click("Start again")
  wait(7900ms)
  expect heading(tab) == "Rest your eyes"
  wait(1s)
  expect tab.name_of(css(".field canvas")) == "Coral heart"
}

test "turning the phone in the rest, or after the mark, spoils nothing" {
  tab = open_on_phone("Find my ghost colors")
  wait(3s)
  tab.resize(800, 390)
  reach(tab, "Match the ghost")
  tab.press("left")
  mark_fade(tab)
  tab.resize(390, 800)
  wait(1s)
  tab.click("Keep this match")
  expect saved_matches(tab).size == 1
}
