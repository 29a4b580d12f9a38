// What the page does with a match that disagrees with the others.
import test_tabs { BrowserTab, css, wait }
import ./color { Rgb }
import ./eyes { Match }
import ./helpers { color_in, heading, larch, open_page, reach, slip, with_ghost }

with test_tabs

const one_left_out = "These colors were mixed from 5 matches of yours. "
  + "1 match was left out for disagreeing with your others."

// Watches a bloom, and comes back to the studio.
fn expect_peace(tab: BrowserTab, peace: Duration) {
  tab.click("Watch it bloom")
  reach(tab, "Keep looking at the dot")
  wait(peace - 1s)
  expect heading(tab) == "Keep looking at the dot"
  wait(600ms)
  tab.click("See the prediction")
  wait(1s)
}

test "the slip is left out of the paints and the usual fade, and the page says so" {
  set_time_limit(120s)
  tab = open_page(matches: slip)
  expect tab.is_visible(one_left_out) and larch(tab) == "#8ea9ff"
  expect_peace(tab, 6s)
}

test "the slip is left out of five matches, but not of four" {
  (size, paint, basis) = each(
    (
      5,
      "#7eadff",
      "4 matches of yours. 1 match was left out for disagreeing with your others. Hues",
    ),
    (4, "#d388ff", "4 matches of yours. Hues"),
  )

  tab = open_page(matches: slip[..size])
  expect larch(tab) == paint and tab.has_text(css("aside"), basis)
}

fn paints_table(tab: BrowserTab) -> List<Text> {
  tab.texts(css("[aria-labelledby=paints] tbody tr"))
}

fn colors_down(tab: BrowserTab, canvas: Str) -> List<Rgb?> {
  [0.03, 0.17, 0.6, 0.83, 0.99].map(down => color_in(tab, css(canvas), 0.5, down))
}

// Samples each picture that's painted for someone's eyes, on every screen that has one.
fn all_that_is_learned(matches: [Match]) -> (List<Text>, List<Rgb?>) {
  tab = open_page(matches: matches)
  table = paints_table(tab)
  var colors = colors_down(tab, ".easel canvas") + colors_down(tab, ".wheel")
  tab.click("Watch it bloom")
  reach(tab, "Keep your eyes on the dot")
  colors += colors_down(tab, ".field canvas")
  tab.click("Stop")
  reach(tab, "Painted for your eyes")
  tab.click("Colors That Are Not There")
  reach(tab, "Colors That Are Not There")
  colors += colors_down(tab, ".slices canvas:first-child") + colors_down(tab, ".slices .last")
  tab.close()
  (table, colors)
}

test "every screen's pictures are just those that the counted matches alone would give" {
  set_time_limit(120s)
  expect all_that_is_learned(slip) == all_that_is_learned(slip[..2] + slip[3..])
}

test "if no match counts, the page paints for typical eyes, and says why" {
  set_time_limit(120s)
  tab = open_page()
  tab.click("Just show me")
  reach(tab, "Painted for typical eyes")
  typical = paints_table(tab)
  helpers.save_matches(tab, slip.map(it => with_ghost(it, 0xd999ac)))
  tab.reload()
  expect heading(tab) == "Painted for typical eyes" and paints_table(tab) == typical
  expect tab.texts(css("aside p")) == [
    "Your matches disagree with each other, so all 6 were left out, and these colors are a guess.",
  ]

  expect_peace(tab, 8s)
}
