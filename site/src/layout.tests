// Where things are on the stage, in windows of every size.
import test_tabs { BoundingBox, BrowserTab, css }
import ./helpers { open_page, reach }

with test_tabs

const picture = css(".field canvas")

fn is_within(inner: BoundingBox, outer: BoundingBox) -> Bool {
  inner.x >= outer.x - 0.5
    and inner.x + inner.width <= outer.x + outer.width + 0.5
    and inner.y >= outer.y - 0.5
    and inner.y + inner.height <= outer.y + outer.height + 0.5
}

// The picture is large enough, and all that's shown is in the window and clear of the rest.
fn expect_laid_out(tab: BrowserTab) {
  expect tab.bounding_box(picture).width >= 200.0
  stage = tab.bounding_box(css("main"))
  parts = tab.bounding_boxes(css("canvas, button, h1, p"))
  for i, part in parts {
    expect is_within(part, stage)
    expect not parts[..i].any(it => it.overlaps(part))
  }
}

// Each shape lies in the left 415 of the picture's 900 parts.
fn expect_dot_clear(tab: BrowserTab) {
  box = tab.bounding_box(picture)
  expect tab.bounding_box(css(".dot")).x > box.x + box.width * 415.0 / 900.0
}

test "a whole trial fits a tiny window, and the dot keeps still" {
  set_time_limit(120s)
  (width, height) = each((360, 400), (320, 256))
  tab = open_page()
  tab.resize(width, height)
  tab.click("Find my ghost colors")
  reach(tab, "Rest your eyes")
  dot = tab.bounding_box(css(".dot"))
  for (title, buttons) in [
    ("Rest your eyes", 0),
    ("Keep your eyes on the dot", 0),
    ("Match the ghost", 1),
    ("It lasted 0.6 s", 2),
  ] {
    reach(tab, title)
    expect_laid_out(tab)
    expect_dot_clear(tab)
    expect tab.bounding_box(css(".dot")) == dot
    expect tab.is_visible("Stop") and tab.texts(css("footer button")).size == buttons
    tab.press("left")
    if buttons == 1 { tab.click("It has faded") }
  }

  tab.click("Keep this match")
  expect helpers.saved_matches(tab).size == 1
}
