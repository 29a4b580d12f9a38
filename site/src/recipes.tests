import test_tabs { wait }
import ./color { hex }
import ./eyes
import ./helpers { open_page, paint_rows, skewed_matches, sky_color }

with test_tabs

test "a shade's row has the very colors that the picture has" {
  tab = open_page(matches: skewed_matches(6))
  paint = sky_color(tab)
  tab.click("Predicted")
  wait(1s)
  expect tab.texts(paint_rows)[0]
    == "High sky #93bfe6 {paint.css()} {sky_color(tab).css()} In reach"
}

test "the count is of the shades in reach, and a strong red isn't one" {
  tab = open_page(matches: skewed_matches(6))
  rows = tab.texts(paint_rows)
  expect rows.any(row => row.starts_with("Red #cd6654") and row.ends_with("Out of reach"))
  reached = rows.count(row => row.ends_with("In reach"))
  expect tab.is_visible("{reached} of 18 shades are within reach.") and rows.size == 18
}

test "someone who sees no ghosts still gets a picture, and is told that little is in reach" {
  unseen = skewed_matches(12).map(it => eyes.Match { ..it, ghost: hex(0xaeaeae) })
  tab = open_page(matches: unseen)
  expect tab.texts(paint_rows).filter(row => row.ends_with("In reach")).map(row => row[..5])
    == ["White"]
  expect sky_color(tab).red > 230
}

test "another place has its own shades" {
  tab = open_page(matches: skewed_matches(6))
  tab.click("Evening coast")
  wait(1s)
  expect tab.texts(paint_rows)[0].starts_with("Dusk #9aa9dc {sky_color(tab).css()}")
}
