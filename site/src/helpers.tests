// Steps and questions that the page tests share.
import json { Json }
import test_tabs { BrowserTab, becomes_true, css, in_row, open_blank_tab, wait }
import ./color { Rgb, Tint, hex }
import ./headings
import ./trials
import ./eyes { Match }

// The studio's button that leads back to the first screen.
pub const home_button = "Colors That Are Not There"

pub const picture = css(".field canvas")
pub const match_rows = css("[aria-labelledby=ghosts] tbody tr")
pub const paint_rows = css("[aria-labelledby=paints] tbody tr")

// A window's width and height.
pub const phone = (390, 800)

data Saved { matches: List<Match> }
Saved is Json

// A page that's open hears of this as it would of another tab's change.
pub fn save_matches(tab: BrowserTab, matches: [Match], is_heard: Bool = true) {
  tab.store(:local, "notebook", json.encode(Saved { matches }), is_heard: is_heard)
}

// The window is otherwise 1280 by 800. A low frame rate makes the long stares quick to test.
pub fn open_page(
  matches: [Match] = [],
  window: (Int, Int)? = none,
  has_touch: Bool = false,
) -> BrowserTab {
  tab = open_blank_tab()
  if not matches.is_empty() { save_matches(tab, matches) }
  if has_touch { tab.add_touch_screen() }
  tab.set_frame_rate(5)
  tab.visit("/")
  if window is some((width, height)) { tab.resize(width, height) }
  tab
}

// What can be started on the stage. A trial's button says this only while there are no matches.
pub table Start | button: Str {
  trial         | "Find my ghost colors"
  viewing       | "Watch it bloom"
}

// Opens the page, starts a trial or a viewing, and goes as far as this heading.
pub fn open_at(
  start: Start,
  title: Str,
  matches: [Match] = [],
  window: (Int, Int)? = none,
  has_touch: Bool = false,
) -> BrowserTab {
  tab = open_page(matches: matches, window: window, has_touch: has_touch)
  if start == :viewing and matches.is_empty() {
    tab.click("Just show me")
    reach(tab, headings.typical_studio)
  }

  tab.click(start.button)
  if title == headings.marked {
    reach(tab, headings.ghost)
    mark_fade(tab)
  }

  reach(tab, title)
  tab
}

pub fn heading(tab: BrowserTab) -> Text { tab.texts(css("h1")).join(" ") }

// Waits for a screen to come, and then until it takes answers.
pub fn reach(tab: BrowserTab, title: Str) {
  expect becomes_true(40s, () => heading(tab) == title)
  wait(600ms)
}

// The color of a canvas at a fraction of its width and height, or none where it's bare.
pub fn color_in(tab: BrowserTab, canvas: Str, across: F64, down: F64) -> Rgb? {
  box = tab.bounding_box(canvas)
  found = tab.color_at(canvas, box.width * across, box.height * down)
  if found.a == 0 { return none }
  Rgb { red: u8(found.r), green: u8(found.g), blue: u8(found.b) }
}

pub fn patch_color(tab: BrowserTab) -> Rgb? { color_in(tab, picture, 0.3, 0.5) }

pub fn swatch_color(tab: BrowserTab) -> Rgb? { color_in(tab, picture, 0.7, 0.5) }

pub fn saved_matches(tab: BrowserTab) -> List<Match> {
  text = tab.stored(:local, "notebook") else return []
  (json.try_decode<Saved>(text) else panic("the notebook can't be read")).matches
}

pub fn saved_ghosts(tab: BrowserTab) -> List<Rgb> { saved_matches(tab).map(it => it.ghost) }

// The color that was stared at and the ghost, of each saved match.
pub fn saved_colors(tab: BrowserTab) -> List<(Rgb, Rgb)> {
  saved_matches(tab).map(it => (it.stared_at, it.ghost))
}

// Clicks, and lets the screen follow.
pub fn click_and_wait(tab: BrowserTab, target: Str) {
  tab.click(target)
  wait(1s)
}

pub fn mark_fade(tab: BrowserTab) {
  tab.press("space")
  wait(1s)
}

// Tab goes on past the page's last control, which takes the focus from it and leaves it showing.
pub fn leave_window(tab: BrowserTab) {
  tab.focus(css("main"))
  for _ in 0..=tab.count(css("button")) { tab.press("tab") }
}

// Goes to another window or another tab for a while, and comes back.
pub fn go_away(tab: BrowserTab, time: Duration, is_window: Bool = false) {
  if is_window { leave_window(tab) } else { tab.hide() }
  wait(time)
  if is_window { tab.focus(css("main")) } else { tab.show() }
}

// The first matches of someone whose ghosts are 30 degrees past the opposite hue, and half as
// strong as their colors. The first lasts 4 seconds, and each of the others a second longer.
pub fn skewed_matches(count: Size) -> List<Match> {
  List.filled_by(count, i => {
    stared_at = trials.patches[i].color
    seen = stared_at.tint()
    ghost = Tint.polar(seen.hue() + 210.0.to_radians(), seen.strength() / 2.0).on_field()
    Match { stared_at, ghost, fade_ms: 4000 + 1000 * i }
  })
}

// A round of Coral, Green, Blue, Gold, Teal and Orchid, in which a thumb slipped on Blue.
pub const slip: List<Match> = [
  Match { stared_at: hex(0xff8386), ghost: hex(0x79bbbf), fade_ms: 4000 },
  Match { stared_at: hex(0x5ecb43), ghost: hex(0xc89cd2), fade_ms: 5000 },
  Match { stared_at: hex(0x7daeff), ghost: hex(0xd999ac), fade_ms: 14_000 },
  Match { stared_at: hex(0xe1a102), ghost: hex(0x94afdb), fade_ms: 6000 },
  Match { stared_at: hex(0x05c5cd), ghost: hex(0xd0a09f), fade_ms: 12_000 },
  Match { stared_at: hex(0xe47dfb), ghost: hex(0x90bc86), fade_ms: 13_000 },
]

pub fn with_ghost(matched: Match, ghost: u32) -> Match { Match { ..matched, ghost: hex(ghost) } }

// The color of the Mountain lake's sky once it has turned gray, and as it's painted for the slip.
pub const gray_sky = hex(0xb9b9b9)
pub const slip_sky = hex(0xef972c)

// The code of the paint for the Mountain lake's larches.
pub fn larch(tab: BrowserTab) -> Text { tab.texts(in_row("Larch", css(".sample")))[1] }

// The name, the word and any offer of each match that's marked as odd.
pub fn odd_rows(tab: BrowserTab) -> List<Text> { tab.texts(css(".title:has(.verdict)")) }

pub const doubtful_blue = "Blue Doubtful Use it anyway"

pub fn offered_check(tab: BrowserTab) -> Text? {
  tab.texts(css("aside button")).first_where(it => it.starts_with("Check"))
}

// The top left corner of a landscape is always its highest sky.
pub fn sky_color(tab: BrowserTab) -> Rgb {
  color_in(tab, css(":is(.field, .easel) canvas:last-of-type"), 0.01, 0.01)
    else panic("there's no picture")
}

// Pokes the page every 100 ms. What `look` sees has to follow, but to last for half a second each
// time.
pub fn expect_steady<T: Equal + Copy + Owned>(
  tab: BrowserTab,
  poke: fn(Int),
  look: fn() -> T,
  pokes: Int = 12,
) {
  tab.set_frame_rate(20)
  wait(1s)
  var seen = look(), changed_at = List<Moment>()
  for step in 0..pokes + 6 {
    if step < pokes { poke(step) }

    // A steady page answers a poke at once, so looking any later would date that change too late.
    now_seen = look()
    if now_seen != seen { changed_at.push(Clock.now()) }
    seen = now_seen
    wait(100ms)
  }

  expect changed_at.size >= 2
  for i in 1..changed_at.size { expect changed_at[i] - changed_at[i - 1] >= 500ms }
}
