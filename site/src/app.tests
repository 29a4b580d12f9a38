import test_tabs { BrowserTab, css, role, wait }
import ./color
import ./headings
import ./helpers {
  color_in, heading, home_button, mark_fade, open_at, open_page, patch_color, reach, saved_matches,
  skewed_matches, swatch_color,
}

with test_tabs

test "a whole round stores six different colors, each with its own ghost" {
  set_time_limit(120s)
  tab = open_page()
  tab.click("Find my ghost colors")
  var seen = List<(color.Rgb?, color.Rgb?)>()
  for number in 1..=6 {
    reach(tab, headings.rest)
    expect tab.is_visible("Ghost {number} of 6") and patch_color(tab) is none
    reach(tab, headings.stare)
    stared_at = patch_color(tab)
    reach(tab, headings.ghost)
    for _ in 0..number { tab.press("up") }
    mark_fade(tab)
    seen.push((stared_at, swatch_color(tab)))
    tab.press("space")
  }

  reach(tab, headings.studio)
  expect saved_matches(tab).map(it => (some(it.stared_at), some(it.ghost))) == seen
  expect Set.of(seen.map(it => it.0)).size == 6
}

test "someone in a hurry can watch a landscape that's painted for typical eyes" {
  tab = open_page()
  tab.click("Just show me")
  reach(tab, headings.typical_studio)
  tab.click("Watch it bloom")
  reach(tab, headings.bloomed)
  tab.click("Watch again")
  reach(tab, headings.rest)
  tab.click("Stop")
  reach(tab, headings.typical_studio)
  tab.click(home_button)
  reach(tab, headings.welcome)
}

test "the first screen's slices are painted, gray and predicted" {
  tab = open_page()
  skies = [1, 2, 3].map(n => color_in(tab, css(".slices canvas:nth-child({n})"), 0.01, 0.01))
  [some(painted), some(gray), some(predicted)] = skies else panic("a slice is bare")
  expect painted.red > painted.blue and gray.red == gray.blue and predicted.red < predicted.blue
}

test "a notebook that can't be read counts as empty" {
  tab = open_page()
  tab.store(:local, "notebook", `{"matches":[{"stared_at":{"red":300}}]}`)
  tab.reload()
  expect heading(tab) == headings.welcome and tab.is_visible("Find my ghost colors")
}

test "the first screen says that the notebook couldn't be read, until there's a new one" {
  unreadable = "Your saved matches couldn't be read, so the page is starting without them."
  tab = open_page()
  expect not tab.is_visible(unreadable)
  tab.store(:local, "notebook", `{"matches":[{"stared_at":`)
  tab.reload()
  expect tab.is_visible(unreadable)
  tab.click("Find my ghost colors")
  reach(tab, headings.ghost)
  mark_fade(tab)
  tab.click("I saw no color")
  expect saved_matches(tab).size == 1
  expect tab.stored(:local, "notebook.unread") == `{"matches":[{"stared_at":`
  reach(tab, headings.rest)
  tab.click("Stop")
  reach(tab, headings.studio)
  tab.click(home_button)
  reach(tab, headings.welcome)
  expect not tab.is_visible(unreadable)
}

test "a round goes on when the browser has no room to save it" {
  tab = open_at(:trial, headings.ghost)
  tab.set_storage_full(true)
  mark_fade(tab)
  tab.press("space")
  wait(1s)
  expect tab.is_visible("Ghost 2 of 6")
}

fn expect_inside(tab: BrowserTab, target: Str, width: Int, height: Int) {
  for box in tab.bounding_boxes(target) {
    expect box.x >= 0.0 and box.x + box.width <= F64(width) + 0.5
    expect box.y >= 0.0 and box.y + box.height <= F64(height) + 0.5
  }
}

test "the page fits a phone either way up, and the dot keeps still" {
  set_time_limit(120s)
  (width, height) = each((360, 640), (740, 340))
  tab = open_page(matches: skewed_matches(2), window: (width, height))
  expect not tab.overflows_horizontally(css("html"))
  tab.click(home_button)
  reach(tab, headings.welcome)
  expect not tab.overflows_horizontally(css("html"))

  tab.click("Match more ghosts")
  reach(tab, headings.stare)
  dot = tab.bounding_box(css(".dot"))
  reach(tab, headings.ghost)
  expect tab.bounding_box(css(".dot")) == dot
  expect_inside(tab, css("button, canvas, h1, p"), width, height)
  tab.press("left")
  mark_fade(tab)
  expect_inside(tab, css("button, canvas, h1, p"), width, height)
}

test "random use doesn't break the page" {
  set_time_limit(120s)
  open_page(matches: skewed_matches(each(0, 5))).run_random_steps(40)
}

test "on a phone, Just show me shows the landscape" {
  tab = open_page(window: (360, 640))
  tab.scroll_by(css("h1"), 0.0, 350.0)
  tab.click("Just show me")
  reach(tab, headings.typical_studio)
  expect_inside(tab, css(".easel"), 360, 640)
}

test "every way from one screen to another arrives at its top" {
  set_time_limit(120s)
  (width, height) = each((360, 640), (740, 340))
  tab = open_page(matches: skewed_matches(6), window: (width, height))
  for (button, title) in [
    (home_button, headings.welcome),
    ("My landscapes", headings.studio),
    ("Watch it bloom", headings.rest),
    ("Stop", headings.studio),
    (home_button, headings.welcome),
    ("Match more ghosts", headings.rest),
    ("Stop", headings.studio),
  ] {
    tab.focus(role(:button, button))
    tab.scroll_by(css("h1"), 0.0, 300.0)
    tab.press("enter")
    reach(tab, title)
    expect tab.bounding_box(css("main")).y == 0.0
  }
}
