import test_tabs { BrowserTab, css, wait }
import ./color { hex }
import ./headings
import ./helpers { leave_window, open_at, reach, saved_ghosts, saved_matches }

with test_tabs

fn tab_to(tab: BrowserTab, button: Str) {
  while not tab.is_focused(button) { tab.press("tab") }
}

test "after a double click on It has faded, Space keeps the match, unless Tab has reached Redo" {
  set_time_limit(120s)
  (width, height) = each((600, 800), (1280, 500))
  tab = open_at(:trial, headings.ghost, window: (width, height))
  for _ in 0..6 { tab.press("left") }
  box = tab.bounding_box("It has faded")
  tab.point_at("It has faded", box.width * 0.9, box.height / 2.0)
  for _ in 0..2 {
    tab.pointer_down()
    tab.pointer_up()
    wait(200ms)
  }

  wait(2s)
  wants_redo = each(false, true)
  if wants_redo { tab_to(tab, "Redo") }
  tab.press("space")
  reach(tab, headings.rest)
  expect saved_ghosts(tab) == if wants_redo { [] } else { [hex(0x8db8af)] }
  expect tab.is_visible(if wants_redo { "Ghost 1 of 6" } else { "Ghost 2 of 6" })
}

test "a press that's answered gives Space back to the stage, wherever the focus was" {
  set_time_limit(120s)
  tab = open_at(:trial, headings.ghost)
  tab_to(tab, "Stop")
  tab.click("It has faded")
  wait(1s)
  match each("nothing more", "a drag", "the disc", "coming back by the words") {
    "a drag" => {
      tab_to(tab, "Redo")
      tab.click(css(".dot"))
    }
    "the disc" => {
      tab_to(tab, "Redo")
      tab.click(css(".pad"))
    }
    "coming back by the words" => {
      leave_window(tab)
      tab.click(css("h1"))
    }
    else => {}
  }

  tab.press("space")
  expect saved_matches(tab).size == 1
}

test "Space still works after a button has been clicked" {
  tab = open_at(:trial, headings.ghost)
  tab.click("It has faded")
  wait(1s)
  tab.press("space")
  expect saved_matches(tab).size == 1
}
