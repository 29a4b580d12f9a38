import test_tabs { css, wait }
import ./color { hex }
import ./helpers { leave_window, mark_fade, open_first_ghost, saved_ghosts }

with test_tabs

test "going to another tab or window ends a drag, and leaves the swatch where it was" {
  set_time_limit(120s)
  tab = open_first_ghost()
  if each(false, true) {
    side = tab.bounding_box(css(".pad")).width
    tab.point_at(css(".pad"), side * 0.3, side * 0.5)
    tab.pointer_down()
  } else {
    tab.point_at(css(".field"), 640.0, 276.0)
    tab.pointer_down()
    tab.point_at(css(".field"), 560.0, 276.0)
  }

  mark_fade(tab)

  // The button stays down here, since the page would never hear of its release.
  if each(false, true) {
    leave_window(tab)
    wait(1s)
    tab.focus(css("main"))
  } else {
    tab.hide()
    wait(1s)
    tab.show()
  }

  tab.point_at(css(".field"), 500.0, 400.0)
  tab.point_at(css(".pad"), 100.0, 40.0)
  tab.pointer_up()
  tab.click("Keep this match")
  expect saved_ghosts(tab) == [hex(0x8db8af)]
}
