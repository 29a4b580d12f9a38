import test_tabs { BrowserTab, css, in_row, open_tab, role, wait }
import ./color { Tint, hex }
import ./headings
import ./helpers {
  click_and_wait, color_in, expect_steady, home_button, match_rows, open_page, reach, save_matches,
  saved_matches, skewed_matches, sky_color, slip,
}

with test_tabs

test "each match is listed with its own color, ghost and time" {
  tab = open_page(matches: [
    Match { stared_at: hex(0x7daeff), ghost: hex(0xc0ae80), fade_ms: 7240 },
    Match { stared_at: hex(0xff8386), ghost: hex(0x90b8b4), fade_ms: 60_000 },
    Match { stared_at: hex(0x123456), ghost: hex(0xaeaeae), fade_ms: 900 },
  ])

  expect tab.texts(match_rows) == [
    "Blue #7daeff #c0ae80 7.2 s",
    "Coral #ff8386 #90b8b4 a minute or more",
    "Another color #123456 #aeaeae 0.9 s",
  ]
}

test "the wheel has each color's learned ghost inside it, and a pair of dots for a match" {
  matches = skewed_matches(6)
  tab = open_page(matches: matches)
  rings = role(:img, "Your ghost wheel")

  // Straight up is the hue of 90 degrees, whose ghost is at 300 for this person.
  expect color_in(tab, rings, 0.5, 0.03) == Tint { a: 0, b: 120 }.on_field()
  ghost = color_in(tab, rings, 0.5, 0.17) else panic("the wheel is bare")
  expect ghost.tint().squared_distance(Tint { a: 30, b: -52 }) <= 25

  // Coral's hue is 20 degrees.
  expect color_in(tab, rings, 0.906, 0.352) == matches[0].stared_at
  expect color_in(tab, rings, 0.751, 0.409) == matches[0].ghost
}

test "a double click removes just one match, and Undo puts it back in its place" {
  tab = open_page(matches: skewed_matches(6))
  tab.double_click("Remove match 2")
  expect saved_matches(tab) == skewed_matches(1) + skewed_matches(6)[2..]
  tab.click("Undo")
  expect saved_matches(tab) == skewed_matches(6)
}

test "the right match is removed when the table has been sorted" {
  tab = open_page(matches: skewed_matches(3))
  for _ in 0..2 {
    tab.click("It lasted")
    wait(1s)
  }

  expect tab.texts(match_rows)[0].starts_with("Blue")
  tab.click(in_row("Blue", css("button")))
  expect saved_matches(tab) == skewed_matches(2)
}

fn listed_colors(tab: BrowserTab) -> Text { tab.texts(css(".title > span")).join(", ") }

test "the list keeps its order from screen to screen, until a reload" {
  by_time = "Coral, Green, Gold, Teal, Orchid, Blue"
  tab = open_page(matches: slip)
  click_and_wait(tab, "It lasted")
  expect listed_colors(tab) == by_time
  for (way_out, way_back) in [("Watch it bloom", "Stop"), (home_button, "My landscapes")] {
    click_and_wait(tab, way_out)
    click_and_wait(tab, way_back)
    expect listed_colors(tab) == by_time
  }

  tab.reload()
  expect listed_colors(tab) == "Coral, Green, Blue, Gold, Teal, Orchid"
}

test "starting over asks first, and then repaints for typical eyes" {
  tab = open_page(matches: skewed_matches(6))
  own_sky = sky_color(tab)
  tab.click("Start over with new eyes")
  tab.click("Cancel")
  expect saved_matches(tab).size == 6
  wait(600ms)
  tab.click("Start over with new eyes")
  tab.click("Forget them")
  wait(1s)
  expect saved_matches(tab).is_empty() and sky_color(tab) != own_sky
  expect tab.is_visible(headings.typical_studio)
  expect tab.is_visible("Your matches will be listed here.")
}

test "an Undo that's still on offer can't bring a match back after starting over" {
  tab = open_page(matches: skewed_matches(6))
  tab.click("Remove match 1")
  expect tab.is_visible("Undo")
  tab.click("Start over with new eyes")
  tab.click("Forget them")
  wait(1s)
  expect not tab.is_visible("Undo")
}

test "two tabs that both remove a match keep each other's changes" {
  tab = open_page(matches: skewed_matches(4))
  other = open_tab("/")
  tab.click("Remove match 4")
  other.click("Remove match 1")
  tab.click("Undo")
  expect saved_matches(other) == skewed_matches(4)[1..]
  wait(1s)
  expect other.texts(match_rows) == tab.texts(match_rows) and tab.count(match_rows) == 3
}

test "removing a match that another tab has already removed offers no Undo to store it twice" {
  tab = open_page(matches: skewed_matches(4))
  save_matches(tab, skewed_matches(3), is_heard: false)
  tab.click("Remove match 4")
  wait(1s)
  expect not tab.is_visible("Undo") and tab.count(match_rows) == 3
  expect saved_matches(tab) == skewed_matches(3)
}

test "pressing Enter again and again doesn't make the question flash" {
  tab = open_page(matches: skewed_matches(6))
  tab.focus("Start over with new eyes")
  var openings = 0
  for _ in 0..20 {
    tab.press("enter")
    if tab.is_visible("Forget them") { openings += 1 }
    wait(50ms)
  }

  expect 1 <= openings <= 3 and saved_matches(tab).size == 6
}

// WCAG counts a change as a flash only if it fills a quarter of some 341 by 256 pixels.
test "the tables' color samples are too small and far apart to make a flash" {
  set_time_limit(120s)
  tab = open_page(matches: skewed_matches(12), window: (each(360, 740, 1280), 800))
  samples = tab.bounding_boxes(css(".blot"))
  expect samples.size == 12 * 2 + 18 * 3
  for left in samples {
    for top in samples {
      // This is larger by one sample, so that it takes in any that a real field would only touch.
      (x, y) = (left.x, top.y)
      (right, bottom) = (x + 341.0 + left.width, y + 256.0 + top.height)
      inside = samples.filter(it => x <= it.x < right and y <= it.y < bottom)
      expect inside.sum(it => it.width * it.height) < 341.0 * 256.0 / 4.0
    }
  }
}

test "pressing quickly reorders or shortens the list at most twice a second" {
  set_time_limit(120s)
  tab = open_page(matches: skewed_matches(12))
  tab.focus(each("It lasted", "Remove match 1"))
  expect_steady(tab, _ => tab.press("enter"), () => tab.texts(match_rows))
}

test "a second press on a row that's about to go removes nothing unseen" {
  tab = open_page(matches: skewed_matches(6))
  tab.press_in("Remove match 1", "enter")
  tab.press("enter")
  tab.press_in("Remove match 3", "enter")
  expect saved_matches(tab) == [1, 3, 4, 5].map(i => skewed_matches(6)[i])
  for _ in 0..2 {
    tab.press("f8")
    tab.press("enter")
    wait(1s)
  }

  expect saved_matches(tab) == skewed_matches(6)
}

test "an Undo can't bring a match back after another tab has started over" {
  tab = open_page(matches: skewed_matches(6))
  tab.click("Remove match 1")
  other = open_tab("/")
  other.click("Start over with new eyes")
  other.click("Forget them")
  tab.click("Undo")
  expect saved_matches(tab).is_empty()
  expect tab.is_visible("That match was forgotten with the rest, in another tab.")
}

test "the next person's Undo works after starting over" {
  tab = open_page()
  tab.store(
    :local,
    "notebook",
    `{"matches":[{"stared_at":{"red":1,"green":2,"blue":3},"ghost":{"red":4,"green":5,"blue":6},"fade_ms":7}],"clearings":2}`,
  )
  tab.reload()
  tab.click("Remove match 1")
  tab.click("Undo")
  expect saved_matches(tab)
    == [Match { stared_at: hex(0x010203), ghost: hex(0x040506), fade_ms: 7 }]
}

test "a question that's asked as a viewing begins isn't there afterward" {
  tab = open_page(matches: skewed_matches(1))
  wait(1s)
  tab.click("Evening coast")
  wait(100ms)
  tab.click("Watch it bloom")
  tab.click("Start over with new eyes")
  reach(tab, headings.rest)
  tab.press("escape")
  reach(tab, headings.studio)
  expect not tab.is_visible("Forget every match?") and saved_matches(tab).size == 1
  tab.click("Start over with new eyes")
  expect tab.is_visible("Forget every match?")
}

test "whichever way the studio is left, it comes back with no question, and can still ask" {
  set_time_limit(120s)
  (way_out, way_back) = each(
    ("Watch it bloom", "Stop"),
    ("Match 5 more ghosts", "Stop"),
    (home_button, "My landscapes"),
  )

  tab = open_page(matches: skewed_matches(1))
  wait(1s)
  tab.click("Rearrange")
  wait(100ms)
  tab.click(way_out)
  tab.click("Start over with new eyes")
  wait(each(1s, 10s))
  expect tab.count(css("dialog[open]")) == 0
  tab.click(way_back)
  reach(tab, headings.studio)
  expect tab.count(css("dialog[open]")) == 0 and saved_matches(tab).size == 1

  // A studio that's only repainted keeps its question.
  tab.click("Evening coast")
  tab.click("Gray")
  tab.click("Start over with new eyes")
  wait(1s)
  tab.click("Forget them")
  expect saved_matches(tab).is_empty()
}
