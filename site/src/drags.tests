// Moving the swatch by a drag on the field or the disc.
import random
import test_tabs { css, wait }
import ./color { Tint, hex }
import ./headings
import ./helpers { color_in, go_away, mark_fade, open_at, reach, saved_ghosts, swatch_color }

with test_tabs

test "dragging on the field moves the swatch, until the pointer is let go" {
  tab = open_at(:trial, headings.ghost)
  tab.point_at(css(".field"), 100.0, 100.0)
  tab.pointer_down()
  tab.point_at(css(".field"), 150.0, 200.0)
  tab.pointer_up()
  tab.point_at(css(".field"), 400.0, 100.0)
  wait(1s)
  expect swatch_color(tab) == Tint { a: 30, b: -60 }.on_field()
}

test "the swatch takes the color that's pressed on the pad" {
  tab = open_at(:trial, headings.ghost)
  side = tab.bounding_box(css(".pad")).width
  tab.point_at(css(".pad"), side * 0.25, side * 0.25)
  tab.pointer_down()
  tab.pointer_up()
  tab.point_at(css(".pad"), side * 0.75, side * 0.5)
  wait(1s)
  chosen = (swatch_color(tab) else panic("there's no swatch")).tint()
  under = color_in(tab, css(".pad canvas"), 0.25, 0.25) else panic("there's no pad")
  expect chosen.squared_distance(Tint { a: -60, b: 60 }) <= 9
  expect chosen.squared_distance(under.tint()) <= 64
  (pad, puck) = (tab.bounding_box(css(".pad")), tab.bounding_box(css(".puck")))
  expect (puck.x + puck.width / 2.0).is_near(pad.x + side * 0.25, 2.0)
  expect (puck.y + puck.height / 2.0).is_near(pad.y + side * 0.25, 2.0)
}

test "a right click on the pad leaves the swatch as it was" {
  tab = open_at(:trial, headings.ghost)
  tab.point_at(css(".pad"), 20.0, 76.0)
  tab.right_click(css(".pad"))
  wait(1s)
  expect swatch_color(tab) == color.neutral
}

test "a slow drag that goes on past the swatch's limit keeps its hue" {
  set_time_limit(120s)
  tab = open_at(:trial, headings.ghost)
  tab.point_at(css(".field"), 100.0, 400.0)
  tab.pointer_down()
  tab.point_at(css(".field"), 340.0, 330.0)
  for i in 1..=100 {
    tab.point_at(css(".field"), 340.0 + 1.5 * F64(i), 330.0 - 0.4375 * F64(i))
  }

  wait(1s)
  expect swatch_color(tab) == Tint { a: 115, b: 34 }.on_field()
}

test "a pointer that's resting on the field doesn't undo the arrow keys" {
  tab = open_at(:trial, headings.ghost)
  tab.point_at(css(".field"), 100.0, 100.0)
  tab.pointer_down()
  for _ in 0..5 { tab.press("left") }
  tab.point_at(css(".field"), 105.0, 100.0)
  wait(1s)
  expect swatch_color(tab) == Tint { a: -37, b: 0 }.on_field()
}

test "a stray touch doesn't end the drag that's going on" {
  tab = open_at(:trial, headings.ghost)
  tab.finger_down(css(".field"), 100.0, 100.0)
  tab.finger_down(css(".field"), 10.0, 300.0, finger: 2)
  tab.finger_up(finger: 2)
  tab.finger_move(css(".field"), 200.0, 100.0)
  wait(1s)
  expect swatch_color(tab) == Tint { a: 60, b: 0 }.on_field()
}

test "a stray touch doesn't end a drag on the pad either" {
  tab = open_at(:trial, headings.ghost)
  tab.finger_down(css(".pad"), 76.0, 76.0)
  tab.finger_down(css(".pad"), 76.0, 120.0, finger: 2)
  tab.finger_up(finger: 2)
  tab.finger_move(css(".pad"), 114.0, 76.0)
  wait(1s)
  expect swatch_color(tab) == Tint { a: 60, b: 0 }.on_field()
}

// This keeps its own sum of the moves. Five pixels are three steps of tint, and a key is eight.
test "in any mix of fingers, keys and right clicks, the swatch is the sum of the moves" {
  set_time_limit(120s)
  var chance = random.new(each(1, 2, 3))
  tab = open_at(:trial, headings.ghost)
  field = css(".field")
  var a = 0, b = 0, fingers = Map<Int, (F64, F64)>()
  for _ in 0..30 {
    // Each move heads for gray and beyond, so the swatch's limit never comes into it.
    (right, up) = (if a > 0 { -1 } else { 1 }, if b > 0 { -1 } else { 1 })
    finger = 1 + chance.below(3)
    match (chance.below(6), fingers.get(finger)) {
      (0, _) => {
        tab.press(if right > 0 { "right" } else { "left" })
        tab.press(if up > 0 { "up" } else { "down" })
        (a, b) = (a + 8 * right, b + 8 * up)
      }
      (1, _) if fingers.is_empty() =>
        tab.right_click(css(if chance.below(2) == 0 { ".pad" } else { ".field" }))
      (_, none) => {
        fingers[finger] = (300.0 * F64(finger), 250.0)
        tab.finger_down(field, 300.0 * F64(finger), 250.0, finger: finger)
      }
      (2, _) => {
        tab.finger_up(finger: finger)
        _ = fingers.swap_remove(finger)
      }
      (_, some((x, y))) => {
        (across, upward) = (right * (5 + chance.below(10)), up * chance.below(10))
        to = (x + 5.0 * F64(across), y - 5.0 * F64(upward))
        tab.finger_move(field, to.0, to.1, finger: finger)
        fingers[finger] = to
        (a, b) = (a + 3 * across, b + 3 * upward)
      }
    }

    wait(400ms)
    expect swatch_color(tab) == Tint { a, b }.on_field()
  }
}

test "a drag that's held into the next trial doesn't bring the last swatch with it" {
  tab = open_at(:trial, headings.ghost)
  for _ in 0..5 { tab.press("left") }
  tab.point_at(css(".field"), 100.0, 100.0)
  tab.pointer_down()
  mark_fade(tab)
  tab.press("space")
  reach(tab, headings.ghost)
  tab.point_at(css(".field"), 100.0, 150.0)
  wait(1s)
  expect swatch_color(tab) == Tint { a: 0, b: -30 }.on_field()
}

test "going to another tab or window ends a drag, and leaves the swatch where it was" {
  set_time_limit(120s)
  tab = open_at(:trial, headings.ghost)
  if each(false, true) {
    side = tab.bounding_box(css(".pad")).width
    tab.point_at(css(".pad"), side * 0.3, side * 0.5)
    tab.pointer_down()
  } else {
    tab.point_at(css(".field"), 640.0, 276.0)
    tab.pointer_down()
    tab.point_at(css(".field"), 560.0, 276.0)
  }

  mark_fade(tab)

  // The button stays down here, since the page would never hear of its release.
  go_away(tab, 1s, is_window: each(false, true))
  tab.point_at(css(".field"), 500.0, 400.0)
  tab.point_at(css(".pad"), 100.0, 40.0)
  tab.pointer_up()
  tab.click("Keep this match")
  expect saved_ghosts(tab) == [hex(0x8db8af)]
}

test "a resize that slides the field or the pad under a held pointer leaves the swatch as it was" {
  set_time_limit(120s)
  tab = open_at(:trial, headings.ghost)
  mark_fade(tab)
  (control, width, height) = each((".field", 1280, 500), (".pad", 640, 800), (".pad", 1200, 790))
  target = css(control)
  tab.point_at(target, 76.0, 76.0)
  tab.pointer_down()
  was = tab.bounding_box(target)
  tab.resize(width, height)

  // The pointer stays just where it was in the window.
  now = tab.bounding_box(target)
  tab.point_at(target, 76.0 + was.x - now.x, 76.0 + was.y - now.y)
  wait(1s)
  expect swatch_color(tab) == color.neutral
}
