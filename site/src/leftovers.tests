import test_tabs { css, wait }
import ./headings
import ./helpers { heading, mark_fade, open_page, picture, reach, saved_matches, slip }

with test_tabs

test "a finger that's lifted after its screen has gone presses nothing on the next" {
  set_time_limit(120s)
  tab = open_page(matches: slip, has_touch: true)
  button = tab.bounding_box("Watch it bloom")
  tab.click("Watch it bloom")
  reach(tab, headings.gray)
  box = tab.bounding_box(picture)
  tab.finger_down(picture, button.x + 20.0 - box.x, button.y + 20.0 - box.y)
  tab.press("escape")
  reach(tab, headings.studio)
  tab.finger_up()
  wait(1s)
  expect heading(tab) == headings.studio and tab.is_focused(css("main"))

  tab.tap("Match 6 more ghosts")
  reach(tab, headings.ghost)
  tab.finger_down("It has faded", 20.0, 20.0)
  mark_fade(tab)
  tab.finger_up()
  wait(1s)
  expect heading(tab).starts_with("It lasted") and saved_matches(tab) == slip
}
