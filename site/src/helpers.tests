// Steps and questions that the page tests share.
import test_tabs { BrowserTab, becomes_true, css, open_blank_tab, wait }
import ./color { Rgb }

// A low frame rate makes the long stares quick to test.
pub fn open_page() -> BrowserTab {
  tab = open_blank_tab()
  tab.set_frame_rate(5)
  tab.visit("/")
  tab
}

pub fn heading(tab: BrowserTab) -> Text { tab.texts(css("h1")).join(" ") }

// Waits for a screen to come, and then until it takes answers.
pub fn reach(tab: BrowserTab, title: Str) {
  expect becomes_true(40s, () => heading(tab) == title)
  wait(600ms)
}

// The color of a canvas at a fraction of its width and height, or none where it's bare.
pub fn color_in(tab: BrowserTab, canvas: Str, across: F64, down: F64) -> Rgb? {
  box = tab.bounding_box(canvas)
  found = tab.color_at(canvas, box.width * across, box.height * down)
  if found.a == 0 { return none }
  Rgb { red: u8(found.r), green: u8(found.g), blue: u8(found.b) }
}

pub fn patch_color(tab: BrowserTab) -> Rgb? { color_in(tab, css(".field canvas"), 0.3, 0.5) }
