// The pictures follow the saved matches, which can change as fast as a key repeats.
import test_tabs { BrowserTab, css, role, wait }
import ./color { Rgb, Tint }
import ./eyes { Match }
import ./headings
import ./helpers {
  color_in, expect_steady, heading, home_button, open_page, paint_rows, reach, save_matches,
  saved_matches, skewed_matches, sky_color,
}

with test_tabs

// Each turn gives very different eyes from the one before, and so very different paints.
fn turned_matches(turn: Int) -> List<Match> {
  skewed_matches(6).map(it => Match {
    ..it,
    ghost: Tint.polar(it.stared_at.tint().hue() + F64(turn), 60.0).on_field(),
  })
}

// A sample of all that the studio paints from the matches: its picture, wheel and table of paints.
fn studio_colors(tab: BrowserTab) -> (Rgb, Rgb?, List<Text>) {
  (sky_color(tab), color_in(tab, role(:img, "Your ghost wheel"), 0.5, 0.17), tab.texts(paint_rows))
}

test "removing matches quickly repaints the studio at most twice a second" {
  set_time_limit(120s)
  tab = open_page(matches: skewed_matches(12))
  expect_steady(
    tab,
    step => tab.press_in("Remove match {12 - step}", "enter"),
    () => studio_colors(tab),
  )
  expect saved_matches(tab).is_empty()

  // It ends up just as it would be for someone who had no matches.
  last = studio_colors(tab)
  tab.reload()
  tab.click("Just show me")
  reach(tab, headings.typical_studio)
  expect studio_colors(tab) == last
}

test "new matches and new looks share the same half second" {
  set_time_limit(120s)
  tab = open_page(matches: skewed_matches(6))
  expect_steady(
    tab,
    turn => if turn % 2 == 0 {
      save_matches(tab, turned_matches(turn))
    } else {
      tab.click(if turn % 4 == 1 { "Predicted" } else { "Painted" })
    },
    () => studio_colors(tab),
  )
}

test "another tab's changes repaint the first screen at most twice a second" {
  set_time_limit(120s)
  tab = open_page()
  expect_steady(
    tab,
    turn => save_matches(tab, turned_matches(turn)),
    () => color_in(tab, css(".slices canvas:first-child"), 0.01, 0.01),
  )
}

test "another tab's change leaves a stare alone, and shows once the studio is back" {
  tab = open_page(matches: skewed_matches(6))
  paint = sky_color(tab)
  tab.click("Watch it bloom")
  reach(tab, headings.stare)
  save_matches(tab, turned_matches(0))
  wait(2s)
  expect sky_color(tab) == paint
  tab.click("Stop")
  reach(tab, headings.studio)
  expect sky_color(tab) != paint
}

test "hurrying between the dark screens and the gray stage changes them at most twice a second" {
  set_time_limit(120s)
  tab = open_page(matches: skewed_matches(6))
  (there, back) = each(("Watch it bloom", "Stop"), (home_button, "My landscapes"))
  expect_steady(
    tab,
    _ => tab.click(if tab.is_visible("Watch it bloom") { there } else { back }),
    () => heading(tab),
  )
}

// How far down the studio each thing is that's bright or colored, and what the samples show.
fn bright_things(tab: BrowserTab) -> (List<F64>, List<Text>) {
  top = tab.bounding_box(css("main")).y
  (
    tab.bounding_boxes(css("canvas, .blot, .primary")).map(it => it.y - top),
    tab.texts(css(".sample")),
  )
}

// Moves the focus on, past the controls that leave the studio or cover it.
fn focus_next_control(tab: BrowserTab) {
  tab.press("tab")
  name = tab.name_of(css(":focus"))
  if ["Colors That", "Watch it", "Match ", "Start over"].any(it => name.starts_with(it)) {
    focus_next_control(tab)
  }
}

// This goes by the Tab key, so it takes in any control that's added later.
test "no control of the studio's moves or recolors anything bright more than twice a second" {
  set_time_limit(120s)
  tab = open_page(matches: skewed_matches(12), window: (each(360, 560, 1280), 800))
  expect_steady(
    tab,
    step => {
      if step % 4 == 0 { focus_next_control(tab) }
      tab.press(if tab.count(css(":is([role=tab], select):focus")) > 0 { "right" } else { "enter" })
    },
    () => bright_things(tab),
    pokes: 44,
  )

  expect saved_matches(tab).size < 12
}
