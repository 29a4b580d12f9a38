import test_tabs { css }
import ./headings
import ./helpers { open_page, phone, reach, slip }

with test_tabs

test "a ghost's advice speaks of arrow keys, except on a touch screen" {
  set_time_limit(120s)
  (has_touch, advice) = each(
    (true, "Eyes on the dot. Drag over the shapes."),
    (false, "Eyes on the dot. Drag over the shapes, or use arrow keys."),
  )

  tab = open_page(matches: slip, window: phone, has_touch: has_touch)
  tab.click(each("Check 1 doubtful color", "Match 6 more ghosts"))
  reach(tab, headings.ghost)
  expect tab.texts(css(".advice")) == [advice]
}
