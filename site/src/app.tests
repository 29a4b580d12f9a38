// Whole visits, from one screen to another.
import test_tabs { css, role }
import ./color
import ./headings
import ./helpers {
  click_and_wait, heading, home_button, mark_fade, open_page, patch_color, reach, saved_matches,
  skewed_matches, swatch_color,
}

with test_tabs

test "a whole round stores six different colors, each with its own ghost" {
  set_time_limit(120s)
  tab = open_page()
  tab.click("Find my ghost colors")
  var seen = List<(color.Rgb?, color.Rgb?)>()
  for number in 1..=6 {
    reach(tab, headings.rest)
    expect tab.is_visible("Ghost {number} of 6") and patch_color(tab) is none
    reach(tab, headings.stare)
    stared_at = patch_color(tab)
    reach(tab, headings.ghost)
    for _ in 0..number { tab.press("up") }
    mark_fade(tab)
    seen.push((stared_at, swatch_color(tab)))
    tab.press("space")
  }

  reach(tab, headings.studio)
  expect saved_matches(tab).map(it => (some(it.stared_at), some(it.ghost))) == seen
  expect Set.of(seen.map(it => it.0)).size == 6
}

test "someone in a hurry can watch a landscape that's painted for typical eyes" {
  tab = open_page()
  tab.click("Just show me")
  reach(tab, headings.typical_studio)
  tab.click("Watch it bloom")
  reach(tab, headings.bloomed)
  tab.click("Watch again")
  reach(tab, headings.rest)
  tab.click("Stop")
  reach(tab, headings.typical_studio)
  tab.click(home_button)
  reach(tab, headings.welcome)
}

test "with no matches, Stop leads from a trial to the first screen, and from a viewing to the studio" {
  tab = open_page()
  for button in ["Just show me", "Find my ghost colors", "Stop"] { click_and_wait(tab, button) }
  expect heading(tab) == headings.welcome
  for button in ["Just show me", "Summer fields", "Wanted", "Watch it bloom", "Stop"] {
    click_and_wait(tab, button)
  }

  expect heading(tab) == headings.typical_studio
  expect tab.name_of(css(".easel")) == "Summer fields, painted"
}

test "random use doesn't break the page" {
  set_time_limit(120s)
  open_page(matches: skewed_matches(each(0, 5))).run_random_steps(40)
}

test "every way from one screen to another arrives at its top" {
  set_time_limit(120s)
  (width, height) = each((360, 640), (740, 340))
  tab = open_page(matches: skewed_matches(6), window: (width, height))
  for (button, title) in [
    (home_button, headings.welcome),
    ("My landscapes", headings.studio),
    ("Watch it bloom", headings.rest),
    ("Stop", headings.studio),
    (home_button, headings.welcome),
    ("Match more ghosts", headings.rest),
    ("Stop", headings.studio),
  ] {
    tab.focus(role(:button, button))
    tab.scroll_by(css("h1"), 0.0, 300.0)
    tab.press("enter")
    reach(tab, title)
    expect tab.bounding_box(css("main")).y == 0.0
  }
}
