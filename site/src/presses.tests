import test_tabs { BrowserTab, css, wait }
import ./color { hex }
import ./headings
import ./helpers {
  heading, leave_window, mark_fade, match_rows, open_at, open_page, phone, picture, reach,
  saved_ghosts, saved_matches, sky_color, slip,
}

with test_tabs

fn tap_with_second_finger(tab: BrowserTab, button: Str) {
  tab.finger_down(button, 20.0, 20.0, finger: 2)
  tab.finger_up(finger: 2)
}

fn slide_off(tab: BrowserTab, button: Str) {
  tab.finger_down(button, 20.0, 20.0, finger: 2)
  tab.finger_move(button, -30.0, 20.0, finger: 2)
  tab.finger_up(finger: 2)
}

test "a second finger marks the fade and keeps the match, while the first stays on its drag" {
  tab = open_at(:trial, headings.ghost, window: phone, has_touch: true)
  tab.finger_down(css(".dot"), 0.0, 0.0)
  tab.finger_move(picture, 115.0, tab.bounding_box(picture).height / 2.0)
  wait(3400ms)
  tap_with_second_finger(tab, "It has faded")
  wait(2s)
  expect heading(tab) == "It lasted 4.0 s"
  tap_with_second_finger(tab, "Keep this match")
  tab.finger_up()
  wait(1s)
  expect saved_ghosts(tab) == [hex(0x8db8af)] and saved_matches(tab)[0].stared_at == hex(0xff8386)
  expect heading(tab) == headings.rest and tab.is_visible("Ghost 2 of 6")
}

test "Stop answers a tap during a hold, but not a finger that slides off it" {
  tab = open_at(:viewing, headings.gray, matches: slip, window: phone, has_touch: true)
  tab.finger_down(picture, 100.0, 100.0)
  wait(2s)
  slide_off(tab, "Stop")
  wait(1s)
  expect heading(tab) == headings.stare and sky_color(tab) == hex(0xef972c)
  tap_with_second_finger(tab, "Stop")
  wait(1s)
  expect heading(tab) == headings.studio
  studio = tab.screen()
  tab.finger_up()
  wait(1s)
  expect tab.screen() == studio
}

test "Watch again answers a tap, beside a finger that has rested on the picture since the stare" {
  tab = open_at(:viewing, headings.stare, matches: slip, window: phone, has_touch: true)
  tab.finger_down(picture, 100.0, 100.0)
  reach(tab, headings.bloomed)
  tap_with_second_finger(tab, "Watch again")
  wait(1s)
  expect heading(tab) == headings.rest
}

// What finger 1 does while finger 2 is on a button.
type OtherFinger = absent | resting | dragging | arriving | leaving | slid_over_words

fn touch_beside(tab: BrowserTab, other: OtherFinger, button: Str, slides_to: List<F64>) {
  if other is :resting | :dragging | :leaving { tab.finger_down(picture, 100.0, 50.0) }
  if other is :slid_over_words {
    tab.finger_down(css("h1"), 5.0, 5.0)
    tab.finger_move(css("h1"), 45.0, 5.0)
  }

  tab.finger_down(button, 20.0, 20.0, finger: 2)
  match other {
    :dragging => tab.finger_move(picture, 60.0, 50.0)
    :arriving => tab.finger_down(picture, 100.0, 50.0)
    :leaving => tab.finger_up()
    else => {}
  }

  for x in slides_to { tab.finger_move(button, x, 20.0, finger: 2) }
  tab.finger_up(finger: 2)
  if other is not (:absent | :leaving) { tab.finger_up() }
}

// A finger that slides off changes nothing, even if it comes back. Then it taps.
fn slide_and_tap(tab: BrowserTab, other: OtherFinger, button: Str, next_title: Str) {
  title = heading(tab)
  touch_beside(tab, other, button, [-30.0, 20.0])
  wait(1s)
  expect heading(tab) == title and tab.is_visible(button)
  touch_beside(tab, other, button, [22.0])
  wait(1s)
  expect heading(tab).starts_with(next_title)
}

test "whatever another finger does, each button of a trial answers a tap, and not a slide" {
  set_time_limit(300s)
  other = each(OtherFinger.all)
  main = css("button.primary")
  tab = open_at(:trial, headings.rest, window: phone, has_touch: true)
  tab.hide()
  tab.show()
  reach(tab, headings.paused)
  slide_and_tap(tab, other, main, headings.rest)
  for button in ["Redo", main] {
    reach(tab, headings.ghost)
    slide_and_tap(tab, other, main, "It lasted")
    tab.set_storage_full(true)
    slide_and_tap(tab, other, button, headings.rest)
  }

  expect tab.is_visible("Ghost 2 of 6")
  slide_and_tap(tab, other, "Dismiss", headings.rest)
  expect not tab.is_visible("Dismiss")
  slide_and_tap(tab, other, "Stop", headings.studio)
  expect tab.count(match_rows) == 1
}

test "a finger that's part of a pinch presses nothing, though its button stays under it" {
  tab = open_at(:trial, headings.ghost, window: phone, has_touch: true)
  mark_fade(tab)
  title = heading(tab)
  tab.finger_down(css("h1"), 5.0, 5.0)
  tab.finger_down("Redo", 20.0, 20.0, finger: 2)
  tab.finger_move(css("h1"), -45.0, -45.0)
  tab.finger_up(finger: 2)
  tab.finger_up()
  wait(1s)
  expect heading(tab) == title
}

fn tab_to(tab: BrowserTab, button: Str) {
  while not tab.is_focused(button) { tab.press("tab") }
}

test "after a double click on It has faded, Space keeps the match, unless Tab has reached Redo" {
  set_time_limit(120s)
  (width, height) = each((600, 800), (1280, 500))
  tab = open_at(:trial, headings.ghost, window: (width, height))
  for _ in 0..6 { tab.press("left") }
  box = tab.bounding_box("It has faded")
  tab.point_at("It has faded", box.width * 0.9, box.height / 2.0)
  for _ in 0..2 {
    tab.pointer_down()
    tab.pointer_up()
    wait(200ms)
  }

  wait(2s)
  wants_redo = each(false, true)
  if wants_redo { tab_to(tab, "Redo") }
  tab.press("space")
  reach(tab, headings.rest)
  expect saved_ghosts(tab) == if wants_redo { [] } else { [hex(0x8db8af)] }
  expect tab.is_visible(if wants_redo { "Ghost 1 of 6" } else { "Ghost 2 of 6" })
}

test "a press that's answered gives Space back to the stage, wherever the focus was" {
  set_time_limit(120s)
  tab = open_at(:trial, headings.ghost)
  tab_to(tab, "Stop")
  tab.click("It has faded")
  wait(1s)
  match each("nothing more", "a drag", "the disc", "coming back by the words") {
    "a drag" => {
      tab_to(tab, "Redo")
      tab.click(css(".dot"))
    }
    "the disc" => {
      tab_to(tab, "Redo")
      tab.click(css(".pad"))
    }
    "coming back by the words" => {
      leave_window(tab)
      tab.click(css("h1"))
    }
    else => {}
  }

  tab.press("space")
  expect saved_matches(tab).size == 1
}

test "a finger that's lifted after its screen has gone presses nothing on the next" {
  set_time_limit(120s)
  tab = open_page(matches: slip, has_touch: true)
  button = tab.bounding_box("Watch it bloom")
  tab.click("Watch it bloom")
  reach(tab, headings.gray)
  box = tab.bounding_box(picture)
  tab.finger_down(picture, button.x + 20.0 - box.x, button.y + 20.0 - box.y)
  tab.press("escape")
  reach(tab, headings.studio)
  tab.finger_up()
  wait(1s)
  expect heading(tab) == headings.studio and tab.is_focused(css("main"))

  tab.tap("Match 6 more ghosts")
  reach(tab, headings.ghost)
  tab.finger_down("It has faded", 20.0, 20.0)
  mark_fade(tab)
  tab.finger_up()
  wait(1s)
  expect heading(tab).starts_with("It lasted") and saved_matches(tab) == slip
}
