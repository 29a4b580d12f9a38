// A trial, from its rest to the match that's kept.
import test_tabs { BoundingBox, becomes_true, css, wait }
import ./color { Tint, hex }
import ./headings
import ./helpers {
  heading, mark_fade, open_at, open_page, patch_color, reach, saved_matches, swatch_color,
}

with test_tabs

test "a trial shows nothing for 8 seconds, its patch for 15, and then gray in its place" {
  tab = open_page()
  wait(1s)
  tab.click("Find my ghost colors")
  wait(7900ms)
  expect heading(tab) == headings.rest and patch_color(tab) is none
  wait(600ms)
  expect patch_color(tab) == hex(0xff8386)
  wait(14400ms)
  expect patch_color(tab) == hex(0xff8386)
  wait(1s)
  expect patch_color(tab) == hex(0xaeaeae)
}

test "a match is stored with the very colors that were on the canvas, and the time it lasted" {
  tab = open_at(:trial, headings.stare)
  stared_at = patch_color(tab)
  reach(tab, headings.ghost)
  for key in ["left", "left", "left", "down", "down", "up"] { tab.press(key) }
  wait(3400ms)
  ghost = swatch_color(tab)
  expect ghost == Tint { a: -24, b: -8 }.on_field()
  mark_fade(tab)
  expect heading(tab) == "It lasted 4.0 s"
  tab.click("Keep this match")

  [saved] = saved_matches(tab) else panic("there should be one match")
  expect saved.stared_at == stared_at and saved.ghost == ghost and 4000 <= saved.fade_ms < 4050
}

test "after a match there's a whole rest, and then a new color with a fresh swatch" {
  tab = open_at(:trial, headings.ghost)
  tab.press("left")
  mark_fade(tab)
  tab.press("space")
  wait(7900ms)
  expect patch_color(tab) is none and swatch_color(tab) is none and tab.count(css(".pad")) == 0
  expect tab.is_visible("Ghost 2 of 6")
  reach(tab, headings.stare)
  expect patch_color(tab) == hex(0x5ecb43)
  tab.press("left")
  reach(tab, headings.ghost)
  expect swatch_color(tab) == hex(0xaeaeae)
}

test "a double press marks the fade, but doesn't keep the match as well" {
  tab = open_at(:trial, headings.ghost)
  tab.press("space")
  tab.press("space")
  wait(1s)
  expect tab.is_visible("I saw no color") and saved_matches(tab).is_empty()
  tab.press("space")
  tab.press("space")
  expect saved_matches(tab).map(it => it.ghost) == [hex(0xaeaeae)]
}

test "a match that's kept during a glide has the color that the swatch was heading for" {
  tab = open_at(:trial, headings.ghost)
  mark_fade(tab)
  tab.set_frame_rate(60)
  wait(500ms)
  tab.point_at(css(".field"), 100.0, 100.0)
  tab.pointer_down()
  tab.point_at(css(".field"), 400.0, 100.0)
  aim = Tint { a: 120, b: 0 }.on_field()
  expect swatch_color(tab) != aim
  tab.press("space")
  expect saved_matches(tab).map(it => it.ghost) == [aim]
}

test "the second half of a double press can't land on Redo, and throw the match away" {
  tab = open_at(:trial, headings.ghost)
  tab.click("It has faded")
  expect becomes_true(400ms, () => tab.is_visible("Redo"))
  tab.click("Redo")
  wait(1s)
  expect tab.is_visible("I saw no color")
}

test "Redo stores nothing, and shows the same color after a rest" {
  tab = open_at(:trial, headings.ghost)
  tab.press("left")
  mark_fade(tab)
  tab.press_in("Redo", "space")
  reach(tab, headings.rest)
  reach(tab, headings.stare)
  expect patch_color(tab) == hex(0xff8386) and saved_matches(tab).is_empty()
}

test "stopping a stare and starting again doesn't skip the rest" {
  tab = open_at(:trial, headings.stare)
  tab.press("escape")
  reach(tab, headings.welcome)
  tab.click("Find my ghost colors")
  wait(7900ms)
  expect heading(tab) == headings.rest and saved_matches(tab).is_empty()
}

test "a rest is gray from edge to edge, and its ring shows the time that's left" {
  tab = open_page()
  wait(1s)
  tab.click("Find my ghost colors")
  wait(2s)
  expect (tab.attribute(css("main"), "style") else "").contains("rgb(174, 174, 174)")
  expect tab.bounding_box(css("main"))
    == BoundingBox { x: 0.0, y: 0.0, width: 1280.0, height: 800.0 }
  (share, _) = (tab.attribute(css(".ring"), "stroke-dasharray") else "").cut(' ')
  expect (share.to_float() else 0.0).is_near(0.75, 0.03)
}

test "the swatch glides to a color that's far off, and doesn't jump" {
  tab = open_at(:trial, headings.ghost)
  tab.set_frame_rate(60)
  wait(500ms)
  tab.point_at(css(".field"), 100.0, 100.0)
  tab.pointer_down()
  tab.point_at(css(".field"), 400.0, 100.0)
  wait(100ms)
  expect 20 < (swatch_color(tab) else panic("there's no swatch")).tint().a < 80
  wait(400ms)
  expect swatch_color(tab) == Tint { a: 120, b: 0 }.on_field()
}

test "a swatch that's one pixel off gray is offered as no color" {
  tab = open_at(:trial, headings.ghost)
  mark_fade(tab)
  tab.point_at(css(".field"), 100.0, 100.0)
  tab.pointer_down()
  tab.point_at(css(".field"), 101.0, 100.0)
  tab.pointer_up()
  tab.click("I saw no color")
  expect saved_matches(tab).map(it => it.ghost) == [color.Rgb { red: 174, green: 174, blue: 174 }]
}

// Only this near to gray can a tint round to it. Once the glide is over, the swatch's color is the
// one that's stored, as other tests show.
test "all round gray, the button says that there was no color just when the swatch has none" {
  set_time_limit(120s)
  tab = open_at(:trial, headings.ghost)
  mark_fade(tab)
  tab.point_at(css(".field"), 100.0, 100.0)
  tab.pointer_down()
  for a in -3..=3 {
    for b in -3..=3 {
      tab.point_at(css(".field"), 100.0 + F64(a) / 0.6, 100.0 - F64(b) / 0.6)
      wait(200ms)
      is_gray = swatch_color(tab) == hex(0xaeaeae)
      expect tab.is_visible("I saw no color") == is_gray
      expect tab.is_visible("Keep this match") != is_gray
    }
  }
}
