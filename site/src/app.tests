import test_tabs { css, wait }
import ./color { hex }
import ./helpers { heading, open_page, patch_color, reach }

with test_tabs

test "a trial shows nothing for 8 seconds, its patch for 15, and then gray in its place" {
  tab = open_page()
  wait(1s)
  tab.click("Find my ghost colors")
  wait(7900ms)
  expect heading(tab) == "Rest your eyes" and patch_color(tab) is none
  wait(600ms)
  expect patch_color(tab) == hex(0xff8386)
  wait(14400ms)
  expect patch_color(tab) == hex(0xff8386)
  wait(1s)
  expect patch_color(tab) == hex(0xaeaeae)
}

test "going to another tab spoils a stare, which then starts again from its rest" {
  tab = open_page()
  tab.click("Find my ghost colors")
  reach(tab, "Keep your eyes on the dot")
  tab.hide()
  wait(30s)
  tab.show()
  reach(tab, "Paused")
  tab.click("Start again")
  wait(7900ms)
  expect heading(tab) == "Rest your eyes"
}
