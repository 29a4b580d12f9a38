import test_tabs { becomes_true, wait }
import ./helpers { open_page, skewed_matches }

test "the dot is laid over the middle of the picture" {
  sky = Mark { path: paths.rectangle(0.0, 0.0, 100.0, 60.0), fill: hex(0x93bfe6) }
  marks = with_dot(Drawing { width: 100, height: 60, marks: [sky] }).marks
  expect marks.map(mark => mark.path) == [sky.path, paths.circle((50.0, 30.0), 6.0)]
}

test "the look that's showing is saved as a full-size PNG" with test_tabs {
  tab = open_page(matches: skewed_matches(6))
  tab.click("Save picture")
  expect becomes_true(10s, () => tab.downloads().size == 1)
  tab.click("Gray")
  wait(1s)
  tab.click("Save picture")
  expect becomes_true(10s, () => tab.downloads().size == 2)

  [painted, gray] = tab.downloads() else panic("there should be two files")
  expect painted.name == "lake-painted.png" and gray.name == "lake-gray.png"
  expect painted.body[1..].starts_with("PNG") and painted.body != gray.body
  expect painted.body.be32(16) == 2400 and painted.body.be32(20) == 1600
}
