import test_tabs { BrowserTab, css, role, wait }
import ./color { Rgb, Tint, hex }
import ./eyes { Eyes, Match }
import ./headings
import ./helpers {
  color_in, heading, home_button, mark_fade, open_at, open_page, patch_color, picture, reach,
  saved_matches, skewed_matches, sky_color,
}

with test_tabs

const high_sky = hex(0x93bfe6)

test "the last match of a round opens the studio, and the matches outlast a reload" {
  tab = open_page(matches: skewed_matches(5))
  expect tab.has_text(css("aside"), "mixed from 5 matches of yours. Hues that you haven't tried")
  tab.click("Match 1 more ghost")
  reach(tab, headings.ghost)
  expect tab.is_visible("Ghost 6 of 6")
  for _ in 0..12 { tab.press("left") }
  mark_fade(tab)
  tab.click("Keep this match")
  reach(tab, headings.studio)
  tab.reload()
  expect tab.is_visible("These colors were mixed from 6 matches of yours.")
  expect saved_matches(tab)[5].stared_at == hex(0xe47dfb)
}

test "the sky is painted so that this person's own ghost of it is the wanted blue" {
  tab = open_page(matches: skewed_matches(6))
  (paint, wanted) = (sky_color(tab).tint(), high_sky.tint())
  ghost = Tint.polar(paint.hue() + 210.0.to_radians(), paint.strength() / 2.0)
  expect ghost.squared_distance(wanted) <= 100
}

test "every screen draws the paints that were mixed from all the counted matches" {
  set_time_limit(120s)

  // The later matches disagree with the earlier ones, so leaving any out changes the paints.
  // They're vouched for, so that they all count.
  made = skewed_matches(12) + skewed_matches(12).map(it => Match { ..it, ghost: hex(0xaeaeae) })
  matches = made.map(it => Match { ..it, is_vouched: true })
  mixed = Landscape(Scene {}, Eyes(matches)).recipes
  [sky, grass] = mixed.filter(it => it.shade.name is "High sky" | "Grass").map(it => it.paint)
    else panic("a shade is missing")

  tab = open_page(matches: matches)
  expect sky_and_grass(tab, ".easel canvas") == (sky, grass)
  expect tab.texts(css("[aria-labelledby=paints] tbody tr .sample"))
    == mixed.flat_map(it => [it.shade.wanted.css(), it.paint.css(), it.predicted().css()])
  tab.click("Watch it bloom")
  reach(tab, headings.stare)
  expect sky_and_grass(tab, ".field canvas") == (sky, grass)
  tab.click("Stop")
  reach(tab, headings.studio)
  tab.click(home_button)
  reach(tab, headings.welcome)
  expect sky_and_grass(tab, ".slices canvas:first-child") == (sky, grass)
}

fn sky_and_grass(tab: BrowserTab, canvas: Str) -> (Rgb?, Rgb?) {
  (color_in(tab, css(canvas), 0.01, 0.01), color_in(tab, css(canvas), 0.01, 0.99))
}

test "each tab shows its own look of the picture" {
  tab = open_page(matches: skewed_matches(6))
  tab.click("Wanted")
  wait(1s)
  expect sky_color(tab) == high_sky
  tab.click("Gray")
  wait(1s)
  expect sky_color(tab) == hex(0xb9b9b9)
  tab.click("Predicted")
  wait(1s)
  expect sky_color(tab).tint().squared_distance(high_sky.tint()) <= 100
}

test "a viewing is a rest, the painted picture, and then the gray one" {
  tab = open_page(matches: skewed_matches(6))
  tab.click("Evening coast")
  wait(1s)
  paint = sky_color(tab)
  tab.click("Wanted")
  wait(1s)
  tab.click("Watch it bloom")
  wait(7900ms)
  expect patch_color(tab) is none
  reach(tab, headings.stare)
  expect tab.is_visible(role(:img, "Evening coast, painted")) and sky_color(tab) == paint
  dot = tab.bounding_box(css(".dot"))
  box = tab.bounding_box(picture)
  reach(tab, headings.gray)
  expect sky_color(tab) == hex(0x9aa9dc).gray()
  expect tab.bounding_box(css(".dot")) == dot and tab.bounding_box(picture) == box

  // This person's ghosts last from 4 to 9 seconds, so the median is 6.5.
  wait(5500ms)
  expect heading(tab) == headings.gray
  wait(600ms)
  tab.click("See the prediction")
  reach(tab, headings.studio)
  expect tab.is_visible(role(:img, "Evening coast, predicted"))
}

test "the gray picture is left in peace for 4 to 15 seconds, even if Space is pressed" {
  set_time_limit(120s)
  (fade_ms, peace) = each((1000, 4s), (60_000, 15s))
  matches = skewed_matches(2).map(it => Match { ..it, fade_ms })
  tab = open_at(:viewing, headings.gray, matches: matches)
  tab.press("space")
  wait(peace - 1200ms)
  expect heading(tab) == headings.gray
  wait(1s)
  expect heading(tab) == headings.bloomed
}

test "holding an arrow key on the tabs changes the picture at most twice a second" {
  set_time_limit(120s)
  tab = open_page(matches: skewed_matches(6))
  tab.set_frame_rate(60)
  tab.focus("Painted")
  var shown = tab.name_of(css(".easel")), changes = 0
  start = Clock.now()
  for _ in 0..41 {
    tab.press("right")
    wait(50ms)
    if tab.name_of(css(".easel")) != shown { changes += 1 }
    shown = tab.name_of(css(".easel"))
  }

  expect 2 <= changes <= (Clock.now() - start).ms() / 500 + 1
  wait(1s)
  expect tab.name_of(css(".easel")) == "Mountain lake, gray"
}

test "Rearrange draws the same place anew" {
  tab = open_page(matches: skewed_matches(6))
  row = List.filled_by(12, i => F64(i + 1) / 13.0)
  before = row.map(x => color_in(tab, css(".easel canvas:last-child"), x, 0.3))
  tab.click("Rearrange")
  wait(1s)
  expect row.map(x => color_in(tab, css(".easel canvas:last-child"), x, 0.3)) != before
  expect tab.name_of(css(".easel")) == "Mountain lake, painted"
}

test "the landscape that's stared at is the arrangement that was chosen" {
  set_time_limit(120s)
  tab = open_page(matches: skewed_matches(6))
  row = List.filled_by(12, i => F64(i + 1) / 13.0)
  tab.click("Rearrange")
  wait(1s)
  chosen = row.map(x => color_in(tab, css(".easel canvas:last-child"), x, 0.3))
  tab.click("Watch it bloom")
  reach(tab, headings.stare)
  expect row.map(x => color_in(tab, picture, x, 0.3)) == chosen
}
