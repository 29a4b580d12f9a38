import test_tabs { wait }
import ./color { hex }
import ./headings
import ./helpers { heading, mark_fade, open_at, saved_colors, saved_matches, swatch_color }

with test_tabs

test "the keys do nothing with Control, Alt or Meta down, and work as usual with Shift" {
  tab = open_at(:trial, headings.ghost)
  for modifier in ["ctrl", "alt", "meta"] {
    tab.press("{modifier}+up")
    tab.press("{modifier}+space")
    wait(1s)
    expect swatch_color(tab) == hex(0xaeaeae) and heading(tab) == headings.ghost
  }

  for _ in 0..6 { tab.press("shift+left") }
  mark_fade(tab)
  tab.press("space")
  expect saved_colors(tab) == [(hex(0xff8386), hex(0x8db8af))]
}

test "a Space that's held down marks the fade, and does no more" {
  tab = open_at(:trial, headings.ghost)
  tab.key_down("space")
  wait(1s)
  tab.key_repeat("space")
  wait(1s)
  expect tab.is_visible("I saw no color") and saved_matches(tab).is_empty()
}
