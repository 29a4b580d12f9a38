// Checking a doubtful color, from the studio and back.
import test_tabs { BrowserTab, css, wait }
import ./color { hex }
import ./eyes { Match }
import ./headings
import ./helpers {
  doubtful_blue, expect_steady, heading, larch, mark_fade, match_rows, odd_rows, offered_check,
  open_page, patch_color, picture, reach, save_matches, saved_matches, slip, swatch_color,
  with_ghost,
}

with test_tabs

const check_one = "Check 1 doubtful color"
const check_two = "Check 2 doubtful colors"

// Orchid is doubtful too.
const two_slips = slip[..5] + [with_ghost(slip[5], 0xaeaeae)]

// A whole rest comes next, and then this shape.
fn expect_trial(tab: BrowserTab, progress: Str, shape: Str) {
  wait(7900ms)
  expect heading(tab) == headings.rest and patch_color(tab) is none and tab.is_visible(progress)
  wait(1500ms)
  expect tab.name_of(picture) == shape and tab.is_visible(progress)
}

fn keep_after(tab: BrowserTab, key: Str, presses: Int) {
  reach(tab, headings.ghost)
  expect swatch_color(tab) == color.neutral and patch_color(tab) == color.neutral
  for _ in 0..presses { tab.press(key) }
  mark_fade(tab)
  tab.click(if presses == 0 { "I saw no color" } else { "Keep this match" })
}

test "a kept check is added beside the old match, and belongs to no round" {
  set_time_limit(120s)
  tab = open_page(matches: slip)
  tab.click(check_one)
  expect_trial(tab, "Check 1 of 1", "Blue drop")
  keep_after(tab, "up", 7)
  reach(tab, headings.studio)
  saved = saved_matches(tab)
  expect saved.size == 7 and saved[..6] == slip
  expect tab.texts(match_rows)[6].starts_with("Blue #7daeff #bcad86")
  expect odd_rows(tab) == [doubtful_blue] and offered_check(tab) is none and larch(tab) == "#68b3ff"
  tab.reload()
  tab.click("Match 6 more ghosts")
  expect_trial(tab, "Ghost 1 of 6", "Orange star")
}

test "a check that agrees confirms both matches, until it's removed" {
  set_time_limit(120s)
  tab = open_page(matches: slip)
  tab.click(check_one)
  keep_after(tab, "right", 9)
  reach(tab, headings.studio)
  expect saved_matches(tab)[6].ghost == hex(0xd59bac)
  expect odd_rows(tab) == ["Blue Confirmed", "Blue Confirmed"] and larch(tab) == "#bd96fe"
  tab.click("Remove match 7")
  wait(1s)
  expect odd_rows(tab) == [doubtful_blue] and larch(tab) == "#8ea9ff"
  expect offered_check(tab) == check_one
}

test "a run ends even if its answer is doubtful too" {
  set_time_limit(120s)
  tab = open_page(matches: slip)
  tab.click(check_one)
  keep_after(tab, "left", 10)
  reach(tab, headings.studio)
  expect saved_matches(tab)[6].ghost == hex(0x72bfb0)
  expect odd_rows(tab) == [doubtful_blue, doubtful_blue] and larch(tab) == "#8ea9ff"
  expect offered_check(tab) == check_one
}

test "a pause repeats the same check, and Stop or a reload drops only the rest of the run" {
  set_time_limit(120s)
  tab = open_page(matches: two_slips)
  tab.click(check_two)
  expect_trial(tab, "Check 1 of 2", "Blue drop")
  keep_after(tab, "up", 7)
  expect_trial(tab, "Check 2 of 2", "Orchid flower")
  tab.hide()
  tab.show()
  reach(tab, headings.paused)
  tab.click("Start again")
  expect_trial(tab, "Check 2 of 2", "Orchid flower")
  if each(true, false) { tab.click("Stop") } else { tab.reload() }
  reach(tab, headings.studio)
  expect saved_matches(tab).size == 7
  tab.click(check_one)
  keep_after(tab, "up", 0)
  reach(tab, headings.studio)
  expect odd_rows(tab) == [doubtful_blue, "Orchid Confirmed", "Orchid Confirmed"]
  expect offered_check(tab) is none
}

test "Redo repeats the same check, and another tab's changes don't alter the run" {
  set_time_limit(120s)
  tab = open_page(matches: two_slips)
  tab.click(check_two)
  reach(tab, headings.ghost)
  save_matches(tab, two_slips.map(it => Match { ..it, is_vouched: true }))
  tab.press("left")
  mark_fade(tab)
  tab.click("Redo")
  expect_trial(tab, "Check 1 of 2", "Blue drop")
  keep_after(tab, "up", 7)
  expect_trial(tab, "Check 2 of 2", "Orchid flower")
  expect saved_matches(tab).map(it => it.is_vouched) == List.filled(6, true) + [false]
}

test "a check in the middle of a round returns to the studio, and leaves the round where it was" {
  set_time_limit(120s)
  tab = open_page(matches: slip[..5])
  tab.click(check_one)
  keep_after(tab, "up", 7)
  reach(tab, headings.studio)
  tab.click("Match 1 more ghost")
  expect_trial(tab, "Ghost 6 of 6", "Orchid flower")
}

test "of two quick presses, the second decides whether the trial is a check" {
  set_time_limit(120s)
  (first, second, progress, shape) = each(
    (check_one, "Match 6 more ghosts", "Ghost 1 of 6", "Orange star"),
    ("Match 6 more ghosts", check_one, "Check 1 of 1", "Blue drop"),
  )

  tab = open_page(matches: slip)
  tab.click(first)
  tab.click(second)
  expect_trial(tab, progress, shape)
  keep_after(tab, "up", 1)
  expect saved_matches(tab)[6].is_check == (second == check_one)
}

test "a check that's still on offer for a match that was just vouched for starts nothing" {
  tab = open_page(matches: slip)
  tab.click("Use it anyway")
  tab.click(check_one)
  wait(2s)
  expect heading(tab) == headings.studio and offered_check(tab) is none
}

test "starting and stopping checks in a hurry changes the screen at most twice a second" {
  set_time_limit(120s)
  tab = open_page(matches: slip)
  expect_steady(
    tab,
    _ => tab.click(if tab.is_visible("Stop") { "Stop" } else { check_one }),
    () => (heading(tab), tab.texts(css(".progress"))),
  )
}
