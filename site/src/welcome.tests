import test_tabs { css }
import ./helpers { color_in, open_page }

with test_tabs

test "the first screen's slices are painted, gray and predicted" {
  tab = open_page()
  skies = [1, 2, 3].map(n => color_in(tab, css(".slices canvas:nth-child({n})"), 0.01, 0.01))
  [some(painted), some(gray), some(predicted)] = skies else panic("a slice is bare")
  expect painted.red > painted.blue and gray.red == gray.blue and predicted.red < predicted.blue
}
