import test_tabs { BrowserTab, css, wait }
import ./color { hex }
import ./eyes { Match }
import ./helpers { heading, open_page, reach, saved_ghosts, saved_matches, sky_color, slip }

with test_tabs

const picture = css(".field canvas")

fn open_on_phone(matches: [Match] = []) -> BrowserTab {
  tab = open_page(matches: matches, has_touch: true)
  tab.resize(390, 800)
  tab
}

fn tap_with_second_finger(tab: BrowserTab, button: Str) {
  tab.finger_down(button, 20.0, 20.0, finger: 2)
  tab.finger_up(finger: 2)
}

fn slide_off(tab: BrowserTab, button: Str) {
  tab.finger_down(button, 20.0, 20.0, finger: 2)
  tab.finger_move(button, -30.0, 20.0, finger: 2)
  tab.finger_up(finger: 2)
}

test "a second finger marks the fade and keeps the match, while the first stays on its drag" {
  tab = open_on_phone()
  tab.click("Find my ghost colors")
  reach(tab, "Match the ghost")
  tab.finger_down(css(".dot"), 0.0, 0.0)
  tab.finger_move(picture, 115.0, tab.bounding_box(picture).height / 2.0)
  wait(3400ms)
  tap_with_second_finger(tab, "It has faded")
  wait(2s)
  expect heading(tab) == "It lasted 4.0 s"
  tap_with_second_finger(tab, "Keep this match")
  tab.finger_up()
  wait(1s)
  expect saved_ghosts(tab) == [hex(0x8db8af)] and saved_matches(tab)[0].stared_at == hex(0xff8386)
  expect heading(tab) == "Rest your eyes" and tab.is_visible("Ghost 2 of 6")
}

test "Stop answers a tap during a hold, but not a finger that slides off it" {
  tab = open_on_phone(matches: slip)
  tab.click("Watch it bloom")
  reach(tab, "Keep looking at the dot")
  tab.finger_down(picture, 100.0, 100.0)
  wait(2s)
  slide_off(tab, "Stop")
  wait(1s)
  expect heading(tab) == "Keep your eyes on the dot" and sky_color(tab) == hex(0xef972c)
  tap_with_second_finger(tab, "Stop")
  wait(1s)
  expect heading(tab) == "Painted for your eyes"
  studio = tab.screen()
  tab.finger_up()
  wait(1s)
  expect tab.screen() == studio
}

test "Watch again answers a tap, beside a finger that has rested on the picture since the stare" {
  tab = open_on_phone(matches: slip)
  tab.click("Watch it bloom")
  reach(tab, "Keep your eyes on the dot")
  tab.finger_down(picture, 100.0, 100.0)
  reach(tab, "There's no color in this picture")
  tap_with_second_finger(tab, "Watch again")
  wait(1s)
  expect heading(tab) == "Rest your eyes"
}
