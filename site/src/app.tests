import test_tabs { css, wait }
import ./color
import ./helpers { heading, mark_fade, open_page, patch_color, reach, saved_matches, swatch_color }

with test_tabs

test "a whole round stores six different colors, each with its own ghost" {
  set_time_limit(120s)
  tab = open_page()
  tab.click("Find my ghost colors")
  var seen = List<(color.Rgb?, color.Rgb?)>()
  for number in 1..=6 {
    reach(tab, "Rest your eyes")
    expect tab.is_visible("Ghost {number} of 6") and patch_color(tab) is none
    reach(tab, "Keep your eyes on the dot")
    stared_at = patch_color(tab)
    reach(tab, "Match the ghost")
    for _ in 0..number { tab.press("up") }
    mark_fade(tab)
    seen.push((stared_at, swatch_color(tab)))
    tab.press("space")
  }

  reach(tab, "Painted for your eyes")
  expect saved_matches(tab).map(it => (some(it.stared_at), some(it.ghost))) == seen
  expect Set.of(seen.map(it => it.0)).size == 6
}

test "someone in a hurry can watch a landscape that's painted for typical eyes" {
  tab = open_page()
  tab.click("Just show me")
  reach(tab, "Painted for typical eyes")
  tab.click("Watch it bloom")
  reach(tab, "There's no color in this picture")
  tab.click("Watch again")
  reach(tab, "Rest your eyes")
  tab.click("Stop")
  reach(tab, "Painted for typical eyes")
  tab.click("Colors That Are Not There")
  reach(tab, "Colors That Are Not There")
}

test "the first screen's slices are painted, gray and predicted" {
  tab = open_page()
  skies =
    [1, 2, 3].map(n => helpers.color_in(tab, css(".slices canvas:nth-child({n})"), 0.01, 0.01))
  [some(painted), some(gray), some(predicted)] = skies else panic("a slice is bare")
  expect painted.red > painted.blue and gray.red == gray.blue and predicted.red < predicted.blue
}

test "a notebook that can't be read counts as empty" {
  tab = open_page()
  tab.store(:local, "notebook", `{"matches":[{"stared_at":{"red":300}}]}`)
  tab.reload()
  expect heading(tab) == "Colors That Are Not There" and tab.is_visible("Find my ghost colors")
}

test "a round goes on when the browser has no room to save it" {
  tab = helpers.open_first_ghost()
  tab.set_storage_full(true)
  mark_fade(tab)
  tab.press("space")
  wait(1s)
  expect tab.is_visible("Ghost 2 of 6")
}
