// Where things are, in windows of every size.
import test_tabs { BoundingBox, BrowserTab, css, role, wait }
import ./headings
import ./helpers {
  heading, home_button, mark_fade, open_at, open_page, picture, reach, saved_matches,
  skewed_matches, slip,
}

with test_tabs

const stage_parts = css("canvas, button, h1, p")

fn window_box(width: Int, height: Int) -> BoundingBox {
  BoundingBox { x: 0.0, y: 0.0, width: F64(width), height: F64(height) }
}

fn expect_inside(boxes: [BoundingBox], outer: BoundingBox) {
  for box in boxes {
    expect box.x >= outer.x and box.x + box.width <= outer.x + outer.width + 0.5
    expect box.y >= outer.y and box.y + box.height <= outer.y + outer.height + 0.5
  }
}

fn expect_laid_out(tab: BrowserTab) {
  expect tab.bounding_box(picture).width >= 200.0
  expect_all_clear(tab)
}

// All that's shown is in the window, and clear of the rest.
fn expect_all_clear(tab: BrowserTab) {
  parts = tab.bounding_boxes(stage_parts)
  expect_inside(parts, tab.bounding_box(css("main")))
  for i, part in parts { expect not parts[..i].any(it => it.overlaps(part)) }
}

// Each shape lies in the left 415 of the picture's 900 parts.
fn expect_dot_clear(tab: BrowserTab) {
  box = tab.bounding_box(picture)
  expect tab.bounding_box(css(".dot")).x > box.x + box.width * 415.0 / 900.0
}

test "the page fits a phone either way up, and the dot keeps still" {
  set_time_limit(120s)
  (width, height) = each((360, 640), (740, 340))
  tab = open_page(matches: skewed_matches(2), window: (width, height))
  expect not tab.overflows_horizontally(css("html"))
  tab.click(home_button)
  reach(tab, headings.welcome)
  expect not tab.overflows_horizontally(css("html"))

  tab.click("Match more ghosts")
  reach(tab, headings.stare)
  dot = tab.bounding_box(css(".dot"))
  reach(tab, headings.ghost)
  expect tab.bounding_box(css(".dot")) == dot
  expect_inside(tab.bounding_boxes(stage_parts), window_box(width, height))
  tab.press("left")
  mark_fade(tab)
  expect_inside(tab.bounding_boxes(stage_parts), window_box(width, height))
}

test "on a phone, Just show me shows the landscape" {
  tab = open_page(window: (360, 640))
  tab.scroll_by(css("h1"), 0.0, 350.0)
  tab.click("Just show me")
  reach(tab, headings.typical_studio)
  expect_inside(tab.bounding_boxes(css(".easel")), window_box(360, 640))
}

test "a whole trial fits a tiny window, and the dot keeps still" {
  set_time_limit(120s)
  (width, height) = each((360, 400), (320, 256))
  tab = open_at(:trial, headings.rest, window: (width, height))
  dot = tab.bounding_box(css(".dot"))
  for (title, buttons) in [
    (headings.rest, 0),
    (headings.stare, 0),
    (headings.ghost, 1),
    (headings.marked, 2),
  ] {
    reach(tab, title)
    expect_laid_out(tab)
    expect_dot_clear(tab)
    expect tab.bounding_box(css(".dot")) == dot
    expect tab.is_visible("Stop") and tab.texts(css("footer button")).size == buttons
    tab.press("left")
    if buttons == 1 { tab.click("It has faded") }
  }

  tab.click("Keep this match")
  expect saved_matches(tab).size == 1
}

// These are the smallest window, both sides of each of the style sheets' breakpoints, and a few
// more.
const widths = [320, 390, 480, 560, 561, 640, 641, 1280]
const heights = [256, 304, 305, 390, 512, 513, 800]

fn in_every_window(tab: BrowserTab, check: fn()) {
  // The page gets few frames, so that a rest outlasts all the resizing.
  tab.set_frame_rate(1)
  for width in widths {
    for height in heights {
      tab.resize(width, height)
      check()
    }
  }

  tab.set_frame_rate(5)
}

// A resize would pause a stare or a ghost, whose words and buttons take less room than these.
test "in any window from 320 by 256 up, the stage's fullest screens fit round the same dot" {
  set_time_limit(300s)

  // A touch screen gets larger buttons.
  tab = open_at(:trial, headings.rest, has_touch: each(false, true))
  var dots = List<BoundingBox>()
  in_every_window(tab, () => {
    expect_laid_out(tab)
    expect_dot_clear(tab)
    dots.push(tab.bounding_box(css(".dot")))
  })

  expect heading(tab) == headings.rest
  reach(tab, headings.ghost)
  title = each("It lasted a minute or more", headings.paused)
  if title == headings.paused {
    tab.resize(400, 800)
  } else {
    tab.press("left")
    wait(60s)
    mark_fade(tab)
  }

  reach(tab, title)
  var later_dots = List<BoundingBox>()
  in_every_window(tab, () => {
    expect_laid_out(tab)
    later_dots.push(tab.bounding_box(css(".dot")))
    expect title != headings.paused or tab.has_text(css("footer"), "The picture changed size")
  })

  expect later_dots == dots
}

test "in any window, a gray landscape's words and buttons fit, and a hold moves nothing" {
  set_time_limit(300s)
  tab = open_at(:viewing, headings.bloomed, matches: slip, has_touch: each(false, true))
  var when_gray = List<BoundingBox>(), when_held = List<BoundingBox>()
  in_every_window(tab, () => {
    expect_all_clear(tab)
    stage = tab.bounding_box(css("main"))
    is_tiny = stage.width <= 560.0 and stage.height <= 304.0
    expect tab.has_text(css("footer"), "to bring the bloom back") != is_tiny
    expect tab.texts(css("footer button")).size == 2
    when_gray += tab.bounding_boxes(css(".field > *"))
  })

  tab.key_down("down")
  reach(tab, headings.stare)
  in_every_window(tab, () => when_held += tab.bounding_boxes(css(".field > *")))
  expect when_held == when_gray and heading(tab) == headings.stare
}

const unsaved = "Your changes couldn't be saved on this device."

// Keeps a match that there's no room for.
fn fail_to_save(tab: BrowserTab) {
  tab.set_storage_full(true)
  mark_fade(tab)
  tab.press("space")
}

// The whole notice can be read, and it lies over nothing else.
fn expect_notice_clear(tab: BrowserTab) {
  notice = tab.bounding_box(css("[role]:not(:has([role]))", showing: unsaved))
  expect_inside([notice], tab.bounding_box(css("main")))
  others = tab.bounding_boxes(css("main :is(canvas, button, h1, p):not(.notices *)"))
  expect not others.any(it => it.overlaps(notice))
}

test "the notice that a match wasn't saved covers nothing in the next trial, and moves no dot" {
  set_time_limit(120s)
  tab = open_at(:trial, headings.ghost, window: (each(390, 1280), 800))
  dot = tab.bounding_box(css(".dot"))
  fail_to_save(tab)
  reach(tab, headings.ghost)
  expect_notice_clear(tab)
  expect tab.bounding_box(css(".dot")) == dot and tab.is_visible("Ghost 2 of 6")
  tab.tap(css(".pad"))
  tab.tap("It has faded")
  reach(tab, headings.marked)

  // It's still there off the stage, until it's dismissed.
  tab.click("Stop")
  wait(1s)
  expect tab.has_text(css("body"), unsaved)
  tab.click(role(:button, "Dismiss"))
  expect not tab.has_text(css("body"), unsaved)
}

test "in any window, a notice can be read on the stage, and covers and moves nothing" {
  set_time_limit(300s)
  tab = open_at(:trial, headings.ghost, has_touch: each(false, true))
  fail_to_save(tab)
  reach(tab, headings.ghost)
  mark_fade(tab)
  var with_notice = List<BoundingBox>(), without = List<BoundingBox>()
  in_every_window(tab, () => {
    expect_notice_clear(tab)
    expect_laid_out(tab)
    with_notice.push(tab.bounding_box(picture))
  })

  tab.click(role(:button, "Dismiss"))
  in_every_window(tab, () => without.push(tab.bounding_box(picture)))
  expect with_notice == without
}
