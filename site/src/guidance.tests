import test_tabs { BrowserTab, css }
import ./headings
import ./helpers {
  click_and_wait, heading, mark_fade, open_at, open_page, phone, picture, reach, slip,
}

with test_tabs

fn advice_on(tab: BrowserTab) -> Text { tab.texts(css(".advice")).join(" ") }

test "each rest says what's coming, and a screen reader is told what each picture is" {
  set_time_limit(120s)
  tab = open_at(:trial, headings.rest)
  expect advice_on(tab).starts_with("A shape is coming.") and tab.name_of(picture) == "Plain gray"
  reach(tab, headings.stare)
  expect tab.name_of(picture) == "Coral heart"
  reach(tab, headings.ghost)
  expect tab.name_of(picture) == "An empty heart, beside your swatch"
  mark_fade(tab)
  expect heading(tab) == headings.marked
  expect tab.name_of(picture) == "An empty heart, beside your swatch"

  tab.press("space")
  reach(tab, headings.rest)
  expect advice_on(tab) == "When the ring runs out, hold your gaze on the dot."
  click_and_wait(tab, "Stop")
  click_and_wait(tab, "Watch it bloom")
  expect advice_on(tab) == "Look only at the dot, and keep looking at it when the picture changes."
}

test "a ghost's advice speaks of arrow keys, except on a touch screen" {
  set_time_limit(120s)
  (has_touch, advice) = each(
    (true, "Eyes on the dot. Drag over the shapes."),
    (false, "Eyes on the dot. Drag over the shapes, or use arrow keys."),
  )

  tab = open_page(matches: slip, window: phone, has_touch: has_touch)
  tab.click(each("Check 1 doubtful color", "Match 6 more ghosts"))
  reach(tab, headings.ghost)
  expect tab.texts(css(".advice")) == [advice]
}
