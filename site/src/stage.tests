import random
import test_tabs { BoundingBox, becomes_true, css, wait }
import ./color { Tint, hex }
import ./headings
import ./helpers {
  color_in, go_away, heading, mark_fade, open_at, open_page, patch_color, picture, reach,
  saved_matches, swatch_color,
}

with test_tabs

test "a trial shows nothing for 8 seconds, its patch for 15, and then gray in its place" {
  tab = open_page()
  wait(1s)
  tab.click("Find my ghost colors")
  wait(7900ms)
  expect heading(tab) == headings.rest and patch_color(tab) is none
  wait(600ms)
  expect patch_color(tab) == hex(0xff8386)
  wait(14400ms)
  expect patch_color(tab) == hex(0xff8386)
  wait(1s)
  expect patch_color(tab) == hex(0xaeaeae)
}

test "going to another tab spoils a stare, which then starts again from its rest" {
  tab = open_at(:trial, headings.stare)
  go_away(tab, 30s)
  reach(tab, headings.paused)
  tab.click("Start again")
  wait(7900ms)
  expect heading(tab) == headings.rest
}

test "going to another tab spoils each timed step, and a whole rest follows" {
  set_time_limit(120s)
  (button, step) = each(
    ("Find my ghost colors", headings.rest),
    ("Find my ghost colors", headings.ghost),
    ("Watch it bloom", headings.rest),
    ("Watch it bloom", headings.stare),
  )

  tab = open_page()
  tab.click("Just show me")
  reach(tab, headings.typical_studio)
  tab.click(button)
  reach(tab, step)
  wait(5s)
  go_away(tab, 1s)
  wait(1s)
  expect heading(tab) == headings.paused and patch_color(tab) is none
  tab.press("space")
  wait(7900ms)
  expect heading(tab) == headings.rest
  wait(1s)
  expect heading(tab) == headings.stare and saved_matches(tab).is_empty()
  expect tab.name_of(picture)
    == if button == "Watch it bloom" { "Mountain lake, painted" } else { "Coral heart" }
}

test "a page that stalls can't skip a rest" {
  tab = open_at(:trial, headings.rest)

  // Each of these frames counts as a quarter of a second, so the rest needs about 29 more.
  tab.set_frame_rate(1)
  wait(25s)
  expect heading(tab) == headings.rest
  expect becomes_true(10s, () => heading(tab) == headings.stare)
}

test "a match is stored with the very colors that were on the canvas, and the time it lasted" {
  tab = open_at(:trial, headings.stare)
  stared_at = patch_color(tab)
  reach(tab, headings.ghost)
  for key in ["left", "left", "left", "down", "down", "up"] { tab.press(key) }
  wait(3400ms)
  ghost = swatch_color(tab)
  expect ghost == Tint { a: -24, b: -8 }.on_field()
  mark_fade(tab)
  expect heading(tab) == "It lasted 4.0 s"
  tab.click("Keep this match")

  [saved] = saved_matches(tab) else panic("there should be one match")
  expect saved.stared_at == stared_at and saved.ghost == ghost and 4000 <= saved.fade_ms < 4050
}

test "after a match there's a whole rest, and then a new color with a fresh swatch" {
  tab = open_at(:trial, headings.ghost)
  tab.press("left")
  mark_fade(tab)
  tab.press("space")
  wait(7900ms)
  expect patch_color(tab) is none and swatch_color(tab) is none and tab.count(css(".pad")) == 0
  expect tab.is_visible("Ghost 2 of 6")
  reach(tab, headings.stare)
  expect patch_color(tab) == hex(0x5ecb43)
  tab.press("left")
  reach(tab, headings.ghost)
  expect swatch_color(tab) == hex(0xaeaeae)
}

test "dragging on the field moves the swatch, until the pointer is let go" {
  tab = open_at(:trial, headings.ghost)
  tab.point_at(css(".field"), 100.0, 100.0)
  tab.pointer_down()
  tab.point_at(css(".field"), 150.0, 200.0)
  tab.pointer_up()
  tab.point_at(css(".field"), 400.0, 100.0)
  wait(1s)
  expect swatch_color(tab) == Tint { a: 30, b: -60 }.on_field()
}

test "the swatch takes the color that's pressed on the pad" {
  tab = open_at(:trial, headings.ghost)
  side = tab.bounding_box(css(".pad")).width
  tab.point_at(css(".pad"), side * 0.25, side * 0.25)
  tab.pointer_down()
  tab.pointer_up()
  tab.point_at(css(".pad"), side * 0.75, side * 0.5)
  wait(1s)
  chosen = (swatch_color(tab) else panic("there's no swatch")).tint()
  under = color_in(tab, css(".pad canvas"), 0.25, 0.25) else panic("there's no pad")
  expect chosen.squared_distance(Tint { a: -60, b: 60 }) <= 9
  expect chosen.squared_distance(under.tint()) <= 64
  (pad, puck) = (tab.bounding_box(css(".pad")), tab.bounding_box(css(".puck")))
  expect (puck.x + puck.width / 2.0).is_near(pad.x + side * 0.25, 2.0)
  expect (puck.y + puck.height / 2.0).is_near(pad.y + side * 0.25, 2.0)
}

test "a double press marks the fade, but doesn't keep the match as well" {
  tab = open_at(:trial, headings.ghost)
  tab.press("space")
  tab.press("space")
  wait(1s)
  expect tab.is_visible("I saw no color") and saved_matches(tab).is_empty()
  tab.press("space")
  tab.press("space")
  expect saved_matches(tab).map(it => it.ghost) == [hex(0xaeaeae)]
}

test "a match that's kept during a glide has the color that the swatch was heading for" {
  tab = open_at(:trial, headings.ghost)
  mark_fade(tab)
  tab.set_frame_rate(60)
  wait(500ms)
  tab.point_at(css(".field"), 100.0, 100.0)
  tab.pointer_down()
  tab.point_at(css(".field"), 400.0, 100.0)
  aim = Tint { a: 120, b: 0 }.on_field()
  expect swatch_color(tab) != aim
  tab.press("space")
  expect saved_matches(tab).map(it => it.ghost) == [aim]
}

test "the second half of a double press can't land on Redo, and throw the match away" {
  tab = open_at(:trial, headings.ghost)
  tab.click("It has faded")
  expect becomes_true(400ms, () => tab.is_visible("Redo"))
  tab.click("Redo")
  wait(1s)
  expect tab.is_visible("I saw no color")
}

test "a Space that's held down marks the fade, and does no more" {
  tab = open_at(:trial, headings.ghost)
  tab.key_down("space")
  wait(1s)
  tab.key_repeat("space")
  wait(1s)
  expect tab.is_visible("I saw no color") and saved_matches(tab).is_empty()
}

test "Redo stores nothing, and shows the same color after a rest" {
  tab = open_at(:trial, headings.ghost)
  tab.press("left")
  mark_fade(tab)
  tab.press_in("Redo", "space")
  reach(tab, headings.rest)
  reach(tab, headings.stare)
  expect patch_color(tab) == hex(0xff8386) and saved_matches(tab).is_empty()
}

test "Space still works after a button has been clicked" {
  tab = open_at(:trial, headings.ghost)
  tab.click("It has faded")
  wait(1s)
  tab.press("space")
  expect saved_matches(tab).size == 1
}

test "stopping a stare and starting again doesn't skip the rest" {
  tab = open_at(:trial, headings.stare)
  tab.press("escape")
  reach(tab, headings.welcome)
  tab.click("Find my ghost colors")
  wait(7900ms)
  expect heading(tab) == headings.rest and saved_matches(tab).is_empty()
}

test "a drag that's held into the next trial doesn't bring the last swatch with it" {
  tab = open_at(:trial, headings.ghost)
  for _ in 0..5 { tab.press("left") }
  tab.point_at(css(".field"), 100.0, 100.0)
  tab.pointer_down()
  mark_fade(tab)
  tab.press("space")
  reach(tab, headings.ghost)
  tab.point_at(css(".field"), 100.0, 150.0)
  wait(1s)
  expect swatch_color(tab) == Tint { a: 0, b: -30 }.on_field()
}

test "a rest is gray from edge to edge, and its ring shows the time that's left" {
  tab = open_page()
  wait(1s)
  tab.click("Find my ghost colors")
  wait(2s)
  expect (tab.attribute(css("main"), "style") else "").contains("rgb(174, 174, 174)")
  expect tab.bounding_box(css("main"))
    == BoundingBox { x: 0.0, y: 0.0, width: 1280.0, height: 800.0 }
  (share, _) = (tab.attribute(css(".ring"), "stroke-dasharray") else "").cut(' ')
  expect (share.to_float() else 0.0).is_near(0.75, 0.03)
}

test "the swatch glides to a color that's far off, and doesn't jump" {
  tab = open_at(:trial, headings.ghost)
  tab.set_frame_rate(60)
  wait(500ms)
  tab.point_at(css(".field"), 100.0, 100.0)
  tab.pointer_down()
  tab.point_at(css(".field"), 400.0, 100.0)
  wait(100ms)
  expect 20 < (swatch_color(tab) else panic("there's no swatch")).tint().a < 80
  wait(400ms)
  expect swatch_color(tab) == Tint { a: 120, b: 0 }.on_field()
}

test "a stray touch doesn't end the drag that's going on" {
  tab = open_at(:trial, headings.ghost)
  tab.finger_down(css(".field"), 100.0, 100.0)
  tab.finger_down(css(".field"), 10.0, 300.0, finger: 2)
  tab.finger_up(finger: 2)
  tab.finger_move(css(".field"), 200.0, 100.0)
  wait(1s)
  expect swatch_color(tab) == Tint { a: 60, b: 0 }.on_field()
}

test "a stray touch doesn't end a drag on the pad either" {
  tab = open_at(:trial, headings.ghost)
  tab.finger_down(css(".pad"), 76.0, 76.0)
  tab.finger_down(css(".pad"), 76.0, 120.0, finger: 2)
  tab.finger_up(finger: 2)
  tab.finger_move(css(".pad"), 114.0, 76.0)
  wait(1s)
  expect swatch_color(tab) == Tint { a: 60, b: 0 }.on_field()
}

test "a pointer that's resting on the field doesn't undo the arrow keys" {
  tab = open_at(:trial, headings.ghost)
  tab.point_at(css(".field"), 100.0, 100.0)
  tab.pointer_down()
  for _ in 0..5 { tab.press("left") }
  tab.point_at(css(".field"), 105.0, 100.0)
  wait(1s)
  expect swatch_color(tab) == Tint { a: -37, b: 0 }.on_field()
}

test "a right click on the pad leaves the swatch as it was" {
  tab = open_at(:trial, headings.ghost)
  tab.point_at(css(".pad"), 20.0, 76.0)
  tab.right_click(css(".pad"))
  wait(1s)
  expect swatch_color(tab) == color.neutral
}

// This keeps its own sum of the moves. Five pixels are three steps of tint, and a key is eight.
test "in any mix of fingers, keys and right clicks, the swatch is the sum of the moves" {
  set_time_limit(120s)
  var chance = random.new(each(1, 2, 3))
  tab = open_at(:trial, headings.ghost)
  field = css(".field")
  var a = 0, b = 0, fingers = Map<Int, (F64, F64)>()
  for _ in 0..30 {
    // Each move heads for gray and beyond, so the swatch's limit never comes into it.
    (right, up) = (if a > 0 { -1 } else { 1 }, if b > 0 { -1 } else { 1 })
    finger = 1 + chance.below(3)
    match (chance.below(6), fingers.get(finger)) {
      (0, _) => {
        tab.press(if right > 0 { "right" } else { "left" })
        tab.press(if up > 0 { "up" } else { "down" })
        (a, b) = (a + 8 * right, b + 8 * up)
      }
      (1, _) if fingers.is_empty() =>
        tab.right_click(css(if chance.below(2) == 0 { ".pad" } else { ".field" }))
      (_, none) => {
        fingers[finger] = (300.0 * F64(finger), 250.0)
        tab.finger_down(field, 300.0 * F64(finger), 250.0, finger: finger)
      }
      (2, _) => {
        tab.finger_up(finger: finger)
        _ = fingers.swap_remove(finger)
      }
      (_, some((x, y))) => {
        (across, upward) = (right * (5 + chance.below(10)), up * chance.below(10))
        to = (x + 5.0 * F64(across), y - 5.0 * F64(upward))
        tab.finger_move(field, to.0, to.1, finger: finger)
        fingers[finger] = to
        (a, b) = (a + 3 * across, b + 3 * upward)
      }
    }

    wait(400ms)
    expect swatch_color(tab) == Tint { a, b }.on_field()
  }
}

test "a slow drag that goes on past the swatch's limit keeps its hue" {
  set_time_limit(120s)
  tab = open_at(:trial, headings.ghost)
  tab.point_at(css(".field"), 100.0, 400.0)
  tab.pointer_down()
  tab.point_at(css(".field"), 340.0, 330.0)
  for i in 1..=100 {
    tab.point_at(css(".field"), 340.0 + 1.5 * F64(i), 330.0 - 0.4375 * F64(i))
  }

  wait(1s)
  expect swatch_color(tab) == Tint { a: 115, b: 34 }.on_field()
}

test "going to another tab after the mark leaves the swatch as it was" {
  tab = open_at(:trial, headings.ghost)
  for _ in 0..5 { tab.press("left") }
  mark_fade(tab)
  go_away(tab, 5s)
  tab.click("Keep this match")
  expect saved_matches(tab).map(it => it.ghost) == [color.Rgb { red: 147, green: 183, blue: 175 }]
}

test "a swatch that's one pixel off gray is offered as no color" {
  tab = open_at(:trial, headings.ghost)
  mark_fade(tab)
  tab.point_at(css(".field"), 100.0, 100.0)
  tab.pointer_down()
  tab.point_at(css(".field"), 101.0, 100.0)
  tab.pointer_up()
  tab.click("I saw no color")
  expect saved_matches(tab).map(it => it.ghost) == [color.Rgb { red: 174, green: 174, blue: 174 }]
}

// Only this near to gray can a tint round to it. Once the glide is over, the swatch's color is the
// one that's stored, as other tests show.
test "all round gray, the button says that there was no color just when the swatch has none" {
  set_time_limit(120s)
  tab = open_at(:trial, headings.ghost)
  mark_fade(tab)
  tab.point_at(css(".field"), 100.0, 100.0)
  tab.pointer_down()
  for a in -3..=3 {
    for b in -3..=3 {
      tab.point_at(css(".field"), 100.0 + F64(a) / 0.6, 100.0 - F64(b) / 0.6)
      wait(200ms)
      is_gray = swatch_color(tab) == hex(0xaeaeae)
      expect tab.is_visible("I saw no color") == is_gray
      expect tab.is_visible("Keep this match") != is_gray
    }
  }
}

test "a resize that slides the field or the pad under a held pointer leaves the swatch as it was" {
  set_time_limit(120s)
  tab = open_at(:trial, headings.ghost)
  mark_fade(tab)
  (control, width, height) = each((".field", 1280, 500), (".pad", 640, 800), (".pad", 1200, 790))
  target = css(control)
  tab.point_at(target, 76.0, 76.0)
  tab.pointer_down()
  was = tab.bounding_box(target)
  tab.resize(width, height)

  // The pointer stays just where it was in the window.
  now = tab.bounding_box(target)
  tab.point_at(target, 76.0 + was.x - now.x, 76.0 + was.y - now.y)
  wait(1s)
  expect swatch_color(tab) == color.neutral
}
