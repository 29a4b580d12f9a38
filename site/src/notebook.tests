// What the page does when its notebook can't be read or saved.
import test_tabs { wait }
import ./headings
import ./helpers { heading, home_button, mark_fade, open_at, open_page, reach, saved_matches }

with test_tabs

test "a notebook that can't be read counts as empty" {
  tab = open_page()
  tab.store(:local, "notebook", `{"matches":[{"stared_at":{"red":300}}]}`)
  tab.reload()
  expect heading(tab) == headings.welcome and tab.is_visible("Find my ghost colors")
}

test "the first screen says that the notebook couldn't be read, until there's a new one" {
  unreadable = "Your saved matches couldn't be read, so the page is starting without them."
  tab = open_page()
  expect not tab.is_visible(unreadable)
  tab.store(:local, "notebook", `{"matches":[{"stared_at":`)
  tab.reload()
  expect tab.is_visible(unreadable)
  tab.click("Find my ghost colors")
  reach(tab, headings.ghost)
  mark_fade(tab)
  tab.click("I saw no color")
  expect saved_matches(tab).size == 1
  expect tab.stored(:local, "notebook.unread") == `{"matches":[{"stared_at":`
  reach(tab, headings.rest)
  tab.click("Stop")
  reach(tab, headings.studio)
  tab.click(home_button)
  reach(tab, headings.welcome)
  expect not tab.is_visible(unreadable)
}

test "a round goes on when the browser has no room to save it" {
  tab = open_at(:trial, headings.ghost)
  tab.set_storage_full(true)
  mark_fade(tab)
  tab.press("space")
  wait(1s)
  expect tab.is_visible("Ghost 2 of 6")
}
