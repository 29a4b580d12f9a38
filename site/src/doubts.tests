// What the page does with a match that disagrees with the others.
import test_tabs { BrowserTab, css, in_row, open_tab, wait }
import ./color { Rgb }
import ./eyes { Match }
import ./headings
import ./helpers {
  click_and_wait, color_in, doubtful_blue, expect_steady, heading, home_button, larch, odd_rows,
  offered_check, open_page, paint_rows, reach, save_matches, saved_matches, sky_color, slip,
  with_ghost,
}

with test_tabs

const one_left_out = "These colors were mixed from 5 matches of yours. "
  + "1 match was left out for disagreeing with your others."

const trusted_blue = "Blue Trusted Leave it out"
const vouched_slip = slip[..2] + [Match { ..slip[2], is_vouched: true }] + slip[3..]

// Watches a bloom, whose gray has to be left in peace for this long, and comes back to the studio.
fn watch_bloom(tab: BrowserTab, peace: Duration) {
  tab.click("Watch it bloom")
  reach(tab, headings.gray)
  wait(peace - 1s)
  expect heading(tab) == headings.gray
  wait(600ms)
  tab.click("See the prediction")
  wait(1s)
}

test "the slip is left out of the paints and the usual fade, and the page says so" {
  set_time_limit(120s)
  tab = open_page(matches: slip)
  expect tab.is_visible(one_left_out) and larch(tab) == "#8ea9ff"
  expect odd_rows(tab) == [doubtful_blue] and tab.count(css(".title")) == 6
  expect offered_check(tab) == "Check 1 doubtful color"
  watch_bloom(tab, 6s)
}

test "the slip is left out of five matches, but not of four" {
  (size, paint, basis) = each(
    (
      5,
      "#7eadff",
      "4 matches of yours. 1 match was left out for disagreeing with your others. Hues",
    ),
    (4, "#d388ff", "4 matches of yours. Hues"),
  )

  tab = open_page(matches: slip[..size])
  expect larch(tab) == paint and tab.has_text(css("aside"), basis)
  expect odd_rows(tab) == List.filled(size - 4, Text(doubtful_blue))
  expect (offered_check(tab) is none) == (size == 4)
}

fn colors_down(tab: BrowserTab, canvas: Str) -> List<Rgb?> {
  [0.03, 0.17, 0.6, 0.83, 0.99].map(down => color_in(tab, css(canvas), 0.5, down))
}

// Samples each picture that's painted for someone's eyes, on every screen that has one.
fn all_that_is_learned(matches: [Match]) -> (List<Text>, List<Rgb?>) {
  tab = open_page(matches: matches)
  table = tab.texts(paint_rows)
  var colors = colors_down(tab, ".easel canvas") + colors_down(tab, ".wheel")
  tab.click("Watch it bloom")
  reach(tab, headings.stare)
  colors += colors_down(tab, ".field canvas")
  tab.click("Stop")
  reach(tab, headings.studio)
  tab.click(home_button)
  reach(tab, headings.welcome)
  colors += colors_down(tab, ".slices canvas:first-child") + colors_down(tab, ".slices .last")
  tab.close()
  (table, colors)
}

test "every screen's pictures are just those that the counted matches alone would give" {
  set_time_limit(120s)
  expect all_that_is_learned(slip) == all_that_is_learned(slip[..2] + slip[3..])
}

test "if no match counts, the page paints for typical eyes, and says why" {
  set_time_limit(120s)
  tab = open_page()
  tab.click("Just show me")
  reach(tab, headings.typical_studio)
  typical = tab.texts(paint_rows)
  save_matches(tab, slip.map(it => with_ghost(it, 0xd999ac)))
  tab.reload()
  expect heading(tab) == headings.typical_studio and tab.texts(paint_rows) == typical
  expect tab.texts(css("aside p")) == [
    "Your matches disagree with each other, so all 6 were left out, and these colors are a guess.",
  ]

  expect tab.texts(css(".verdict")) == List.filled(6, Text("Doubtful"))
  expect offered_check(tab) == "Check 6 doubtful colors"
  watch_bloom(tab, 8s)
}

test "the list's words change at just over 50 from the usual ghost, and 30 from another" {
  set_time_limit(120s)
  unseen = (slip[..2] + slip[3..]).map(it => with_ghost(it, 0xaeaeae))
  cases: List<(List<u32>, List<Text>)> = [
    ([0xcba2ad], []),
    ([0xcaa1ac], [doubtful_blue]),
    ([0xd999ac, 0xe790ab], ["Blue Confirmed", "Blue Confirmed"]),
    ([0xd999ac, 0xe890ab], [doubtful_blue, doubtful_blue]),
  ]

  tab = open_page(matches: slip)
  for (ghosts, words) in cases {
    save_matches(tab, unseen + ghosts.map(ghost => with_ghost(slip[2], ghost)))
    wait(1s)
    expect odd_rows(tab) == words
  }
}

fn expect_trusted(tab: BrowserTab) {
  expect odd_rows(tab) == [trusted_blue] and larch(tab) == "#b59aff"
  expect tab.is_visible("These colors were mixed from 6 matches of yours.")
  expect saved_matches(tab) == vouched_slip and offered_check(tab) is none
}

test "a match that's vouched for counts, through sorting, a reload, Remove and Undo" {
  set_time_limit(120s)
  tab = open_page(matches: slip)
  click_and_wait(tab, "It lasted")
  click_and_wait(tab, in_row("Blue", "Use it anyway"))
  expect_trusted(tab)
  tab.reload()
  expect_trusted(tab)
  click_and_wait(tab, "Remove match 3")
  expect odd_rows(tab).is_empty()
  click_and_wait(tab, "Undo")
  expect_trusted(tab)
  watch_bloom(tab, 9s)
  click_and_wait(tab, "Leave it out")
  expect odd_rows(tab) == [doubtful_blue] and larch(tab) == "#8ea9ff"
  expect tab.is_visible(one_left_out) and saved_matches(tab) == slip
  expect offered_check(tab) == "Check 1 doubtful color"
}

test "the viewer's word waits while its match isn't odd" {
  tab = open_page(matches: slip[..5])
  click_and_wait(tab, "Use it anyway")
  click_and_wait(tab, "Remove match 1")
  expect odd_rows(tab).is_empty()
  click_and_wait(tab, "Undo")
  expect odd_rows(tab) == [trusted_blue]
}

test "two tabs whose lists are behind still vouch for and remove the very matches that they show" {
  set_time_limit(120s)
  tab = open_page(matches: slip)
  other = open_tab("/")
  other.click("Remove match 1")
  tab.click("Use it anyway")
  expect saved_matches(tab) == vouched_slip[1..] and odd_rows(tab) == [doubtful_blue]
  tab.click("Remove match 3")
  expect saved_matches(tab) == [slip[1]] + slip[3..]
  tab.click("Undo")
  click_and_wait(other, "Undo")
  expect_trusted(tab)
  expect_trusted(other)
}

test "a double click vouches for a match, and doesn't take that back" {
  tab = open_page(matches: slip)
  wait(1s)
  tab.double_click("Use it anyway")
  wait(1s)
  expect_trusted(tab)
}

test "changing one's mind quickly changes the studio at most twice a second" {
  set_time_limit(120s)
  tab = open_page(matches: slip)
  tab.focus("Use it anyway")
  expect_steady(
    tab,
    _ => tab.press("enter"),
    () => (sky_color(tab), color_in(tab, css(".wheel"), 0.5, 0.83), tab.texts(css("main"))),
  )
}

test "a doubtful row's word and buttons can be seen and tapped without scrolling sideways" {
  set_time_limit(120s)
  width = each(320, 390, 769, 1025)
  tab = open_page(matches: slip, window: (width, 800), has_touch: true)
  cell = tab.bounding_box(css(":is(td, th):has(.verdict)"))
  parts = tab.bounding_boxes(css("tr:has(.verdict) :is(.verdict, button)"))
  expect parts.size == 3 and not tab.overflows_horizontally(css("html"))
  expect parts.all(it => it.width > 0.0 and it.x >= 0.0 and it.x + it.width <= F64(width))
  expect parts[..2].all(it => it.x + it.width <= cell.x + cell.width and not it.overlaps(parts[2]))
  tab.tap("Use it anyway")
  wait(1s)
  expect_trusted(tab)
  tab.tap("Remove match 3")
  expect saved_matches(tab).size == 5
}

test "a doubtful match's dots are square, and show from under a later match to that color" {
  legend = "The square ones are doubtful"
  later = with_ghost(slip[2], 0xbcad86)
  tab = open_page(matches: slip + [later])

  // This is the middle of Blue's inner dot, and then a corner that a round dot wouldn't reach.
  expect color_in(tab, css(".wheel"), 0.454, 0.763) == later.ghost
  expect color_in(tab, css(".wheel"), 0.487, 0.796) == slip[2].ghost
  expect tab.has_text(css("main"), legend)
  click_and_wait(tab, "Use it anyway")
  expect color_in(tab, css(".wheel"), 0.487, 0.796) != slip[2].ghost
  expect not tab.has_text(css("main"), legend)
}
