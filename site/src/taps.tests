import test_tabs { BrowserTab, css, wait }
import ./color { hex }
import ./headings
import ./helpers {
  heading, mark_fade, match_rows, open_at, phone, picture, reach, saved_ghosts, saved_matches,
  sky_color, slip,
}

with test_tabs

fn tap_with_second_finger(tab: BrowserTab, button: Str) {
  tab.finger_down(button, 20.0, 20.0, finger: 2)
  tab.finger_up(finger: 2)
}

fn slide_off(tab: BrowserTab, button: Str) {
  tab.finger_down(button, 20.0, 20.0, finger: 2)
  tab.finger_move(button, -30.0, 20.0, finger: 2)
  tab.finger_up(finger: 2)
}

test "a second finger marks the fade and keeps the match, while the first stays on its drag" {
  tab = open_at(:trial, headings.ghost, window: phone, has_touch: true)
  tab.finger_down(css(".dot"), 0.0, 0.0)
  tab.finger_move(picture, 115.0, tab.bounding_box(picture).height / 2.0)
  wait(3400ms)
  tap_with_second_finger(tab, "It has faded")
  wait(2s)
  expect heading(tab) == "It lasted 4.0 s"
  tap_with_second_finger(tab, "Keep this match")
  tab.finger_up()
  wait(1s)
  expect saved_ghosts(tab) == [hex(0x8db8af)] and saved_matches(tab)[0].stared_at == hex(0xff8386)
  expect heading(tab) == headings.rest and tab.is_visible("Ghost 2 of 6")
}

test "Stop answers a tap during a hold, but not a finger that slides off it" {
  tab = open_at(:viewing, headings.gray, matches: slip, window: phone, has_touch: true)
  tab.finger_down(picture, 100.0, 100.0)
  wait(2s)
  slide_off(tab, "Stop")
  wait(1s)
  expect heading(tab) == headings.stare and sky_color(tab) == hex(0xef972c)
  tap_with_second_finger(tab, "Stop")
  wait(1s)
  expect heading(tab) == headings.studio
  studio = tab.screen()
  tab.finger_up()
  wait(1s)
  expect tab.screen() == studio
}

test "Watch again answers a tap, beside a finger that has rested on the picture since the stare" {
  tab = open_at(:viewing, headings.stare, matches: slip, window: phone, has_touch: true)
  tab.finger_down(picture, 100.0, 100.0)
  reach(tab, headings.bloomed)
  tap_with_second_finger(tab, "Watch again")
  wait(1s)
  expect heading(tab) == headings.rest
}

// What finger 1 does while finger 2 is on a button.
type OtherFinger = absent | resting | dragging | arriving | leaving | slid_over_words

fn touch_beside(tab: BrowserTab, other: OtherFinger, button: Str, slides_to: List<F64>) {
  if other is :resting | :dragging | :leaving { tab.finger_down(picture, 100.0, 50.0) }
  if other is :slid_over_words {
    tab.finger_down(css("h1"), 5.0, 5.0)
    tab.finger_move(css("h1"), 45.0, 5.0)
  }

  tab.finger_down(button, 20.0, 20.0, finger: 2)
  match other {
    :dragging => tab.finger_move(picture, 60.0, 50.0)
    :arriving => tab.finger_down(picture, 100.0, 50.0)
    :leaving => tab.finger_up()
    else => {}
  }

  for x in slides_to { tab.finger_move(button, x, 20.0, finger: 2) }
  tab.finger_up(finger: 2)
  if other is not (:absent | :leaving) { tab.finger_up() }
}

// A finger that slides off changes nothing, even if it comes back. Then it taps.
fn slide_and_tap(tab: BrowserTab, other: OtherFinger, button: Str, next_title: Str) {
  title = heading(tab)
  touch_beside(tab, other, button, [-30.0, 20.0])
  wait(1s)
  expect heading(tab) == title and tab.is_visible(button)
  touch_beside(tab, other, button, [22.0])
  wait(1s)
  expect heading(tab).starts_with(next_title)
}

test "whatever another finger does, each button of a trial answers a tap, and not a slide" {
  set_time_limit(300s)
  other = each(OtherFinger.all)
  main = css("button.primary")
  tab = open_at(:trial, headings.rest, window: phone, has_touch: true)
  tab.hide()
  tab.show()
  reach(tab, headings.paused)
  slide_and_tap(tab, other, main, headings.rest)
  for button in ["Redo", main] {
    reach(tab, headings.ghost)
    slide_and_tap(tab, other, main, "It lasted")
    tab.set_storage_full(true)
    slide_and_tap(tab, other, button, headings.rest)
  }

  expect tab.is_visible("Ghost 2 of 6")
  slide_and_tap(tab, other, "Dismiss", headings.rest)
  expect not tab.is_visible("Dismiss")
  slide_and_tap(tab, other, "Stop", headings.studio)
  expect tab.count(match_rows) == 1
}

test "a finger that's part of a pinch presses nothing, though its button stays under it" {
  tab = open_at(:trial, headings.ghost, window: phone, has_touch: true)
  mark_fade(tab)
  title = heading(tab)
  tab.finger_down(css("h1"), 5.0, 5.0)
  tab.finger_down("Redo", 20.0, 20.0, finger: 2)
  tab.finger_move(css("h1"), -45.0, -45.0)
  tab.finger_up(finger: 2)
  tab.finger_up()
  wait(1s)
  expect heading(tab) == title
}
