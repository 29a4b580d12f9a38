import test_tabs { css }
import ./color { hex }
import ./headings
import ./helpers { go_away, mark_fade, open_at, saved_ghosts }

with test_tabs

test "going to another tab or window ends a drag, and leaves the swatch where it was" {
  set_time_limit(120s)
  tab = open_at(:trial, headings.ghost)
  if each(false, true) {
    side = tab.bounding_box(css(".pad")).width
    tab.point_at(css(".pad"), side * 0.3, side * 0.5)
    tab.pointer_down()
  } else {
    tab.point_at(css(".field"), 640.0, 276.0)
    tab.pointer_down()
    tab.point_at(css(".field"), 560.0, 276.0)
  }

  mark_fade(tab)

  // The button stays down here, since the page would never hear of its release.
  go_away(tab, 1s, is_window: each(false, true))
  tab.point_at(css(".field"), 500.0, 400.0)
  tab.point_at(css(".pad"), 100.0, 40.0)
  tab.pointer_up()
  tab.click("Keep this match")
  expect saved_ghosts(tab) == [hex(0x8db8af)]
}
