// What spoils a step of a trial or a viewing, and what doesn't.
import test_tabs { BrowserTab, becomes_true, css, wait }
import ./color
import ./headings
import ./helpers {
  Start, expect_steady, go_away, heading, leave_window, mark_fade, open_at, open_page, patch_color,
  phone, picture, reach, saved_matches,
}

with test_tabs

const away = "You were away, so this one will start again from its rest."
const resized = "The picture changed size, so this one will start again from its rest."
const stalled = "The device fell behind, so this one will start again from its rest."

// The picture is as wide as this window.
const narrow = (400, 800)

fn expect_paused(tab: BrowserTab, why: Str) {
  expect heading(tab) == headings.paused and tab.is_visible(why) and saved_matches(tab).is_empty()
}

test "going to another tab spoils a stare, which then starts again from its rest" {
  tab = open_at(:trial, headings.stare)
  go_away(tab, 30s)
  reach(tab, headings.paused)
  tab.click("Start again")
  wait(7900ms)
  expect heading(tab) == headings.rest
}

test "going to another tab spoils each timed step, and a whole rest follows" {
  set_time_limit(120s)
  (button, step) = each(
    ("Find my ghost colors", headings.rest),
    ("Find my ghost colors", headings.ghost),
    ("Watch it bloom", headings.rest),
    ("Watch it bloom", headings.stare),
  )

  tab = open_page()
  tab.click("Just show me")
  reach(tab, headings.typical_studio)
  tab.click(button)
  reach(tab, step)
  wait(5s)
  go_away(tab, 1s)
  wait(1s)
  expect heading(tab) == headings.paused and patch_color(tab) is none
  tab.press("space")
  wait(7900ms)
  expect heading(tab) == headings.rest
  wait(1s)
  expect heading(tab) == headings.stare and saved_matches(tab).is_empty()
  expect tab.name_of(picture)
    == if button == "Watch it bloom" { "Mountain lake, painted" } else { "Coral heart" }
}

test "going to another tab after the mark leaves the swatch as it was" {
  tab = open_at(:trial, headings.ghost)
  for _ in 0..5 { tab.press("left") }
  mark_fade(tab)
  go_away(tab, 5s)
  tab.click("Keep this match")
  expect saved_matches(tab).map(it => it.ghost) == [color.Rgb { red: 147, green: 183, blue: 175 }]
}

test "going to another window spoils just what going to another tab does" {
  set_time_limit(120s)
  (start, step, is_spoiled) = each(
    (Start.trial, headings.rest, true),
    (Start.trial, headings.stare, true),
    (Start.trial, headings.ghost, true),
    (Start.viewing, headings.stare, true),
    (Start.trial, headings.marked, false),
    (Start.viewing, headings.gray, false),
  )

  tab = open_at(start, step, window: narrow)

  // The focus may move about within the page.
  tab.focus("Stop")
  tab.focus(css("main"))
  wait(600ms)
  expect heading(tab) == step
  leave_window(tab)
  wait(1s)
  if is_spoiled { expect_paused(tab, away) } else { expect heading(tab) == step }
}

test "a rest that has been asked for doesn't begin once the window has been left" {
  tab = open_at(:trial, headings.rest, window: narrow)
  tab.hide()
  tab.show()
  wait(200ms)
  tab.click("Start again")
  expect heading(tab) == headings.paused
  leave_window(tab)
  wait(30s)
  expect_paused(tab, away)
}

test "turning the phone late in a stare pauses it, and a whole rest follows" {
  tab = open_page(window: phone)
  tab.click("Find my ghost colors")
  wait(20s)
  tab.resize(800, 390)
  wait(1s)
  expect_paused(tab, resized)
  tab.click("Start again")
  wait(7900ms)
  expect heading(tab) == headings.rest
  wait(1s)
  expect tab.name_of(picture) == "Coral heart"
}

test "turning the phone in the rest, or after the mark, spoils nothing" {
  tab = open_page(window: phone)
  tab.click("Find my ghost colors")
  wait(3s)
  tab.resize(800, 390)
  reach(tab, headings.ghost)
  tab.press("left")
  mark_fade(tab)
  tab.resize(390, 800)
  wait(1s)
  tab.click("Keep this match")
  expect saved_matches(tab).size == 1
}

test "a step that's fitted to the eyes pauses just when its picture has changed by over 5%" {
  set_time_limit(120s)
  (start, step, is_fitted) = each(
    (Start.trial, headings.stare, true),
    (Start.trial, headings.ghost, true),
    (Start.viewing, headings.stare, true),
    (Start.trial, headings.rest, false),
    (Start.trial, headings.marked, false),
    (Start.viewing, headings.rest, false),
    (Start.viewing, headings.gray, false),
  )

  // Only the last width of each run is over 5% from one that came before.
  widths: List<Int> = each([420, 400, 421], [380, 379], [416, 390])
  tab = open_at(start, step, window: narrow)
  for i, width in widths {
    tab.resize(width, 800 + 50 * i)
    wait(800ms)
    expect tab.bounding_box(picture).width == F64(width)
    if is_fitted and i == widths.size - 1 {
      expect_paused(tab, resized)
    } else {
      expect heading(tab) == step
    }
  }
}

test "small changes of size add up from a stare to its ghost, but not into the next try" {
  tab = open_at(:trial, headings.stare, window: narrow)
  tab.resize(412, 800)
  reach(tab, headings.ghost)
  tab.resize(424, 800)
  wait(1s)
  expect_paused(tab, resized)
  tab.click("Start again")
  reach(tab, headings.ghost)
}

test "zooming counts as it changes the picture on the screen" {
  tab = open_at(:trial, headings.stare, window: narrow)
  tab.resize(320, 640, pixel_ratio: 1.25)
  wait(1s)
  expect heading(tab) == headings.stare

  // In a large window, the picture keeps its width in the page's own pixels.
  tab.press("escape")
  tab.resize(2000, 1500)
  reach(tab, headings.welcome)
  tab.click("Find my ghost colors")
  reach(tab, headings.stare)
  tab.resize(1600, 1200, pixel_ratio: 1.25)
  wait(1s)
  expect_paused(tab, resized)
}

test "resizing in the first moment of a stare doesn't make its shape flash" {
  tab = open_at(:trial, headings.rest, window: phone)
  wait(6s)
  expect_steady(tab, step => tab.resize(390 + 100 * (step % 2), 800), () => patch_color(tab))
  expect_paused(tab, resized)
}

test "spreading two fingers on the words pauses a stare" {
  tab = open_at(:trial, headings.stare, window: phone, has_touch: true)
  words = css("footer")
  tab.finger_down(words, 145.0, 30.0)
  tab.finger_down(words, 245.0, 30.0, finger: 2)
  tab.finger_move(words, 95.0, 30.0)
  tab.finger_move(words, 295.0, 30.0, finger: 2)
  wait(1s)
  expect_paused(tab, resized)
}

test "a page that stalls can't skip a rest" {
  tab = open_at(:trial, headings.rest)

  // Each of these frames counts as a quarter of a second, so the rest needs about 29 more.
  tab.set_frame_rate(1)
  wait(25s)
  expect heading(tab) == headings.rest
  expect becomes_true(10s, () => heading(tab) == headings.stare)
}

test "a ghost pauses at one frame a second" {
  tab = open_at(:trial, headings.ghost)
  tab.set_frame_rate(1)
  wait(10s)
  expect_paused(tab, stalled)
}

test "at five frames a second, a ghost is timed rightly, and may outlast the minute" {
  (lasted, least_ms, most_ms) = each((10s, 9000, 11_000), (70s, 60_000, 60_000))
  tab = open_at(:trial, headings.ghost)
  wait(lasted - 600ms)
  mark_fade(tab)
  tab.click("I saw no color")
  expect least_ms <= saved_matches(tab)[0].fade_ms <= most_ms
}

// This goes by the test's own clock, and knows nothing of how the page counts frames.
test "however the frames come, a trial either keeps time to a second or pauses" {
  set_time_limit(120s)
  step = each(headings.stare, headings.ghost)
  (rate, slow_for, is_too_slow) = each(
    (1, 1s, false),
    (1, 3s, true),
    (2, 1s, false),
    (3, 3s, false),
    (3, 7s, true),
    (4, 10s, false),
  )

  tab = open_at(:trial, step)
  began = Clock.now() - 600ms
  tab.set_frame_rate(rate)
  wait(slow_for)
  tab.set_frame_rate(5)
  wait(2s)
  if is_too_slow {
    expect_paused(tab, stalled)
  } else if step == headings.ghost {
    lasted = Clock.now() - began
    mark_fade(tab)
    tab.click("I saw no color")
    expect (saved_matches(tab)[0].fade_ms - lasted.ms()).abs() <= 1000
  } else {
    reach(tab, headings.ghost)
    expect 15s <= Clock.now() - 600ms - began <= 16400ms
  }
}

test "a stall spoils no landscape, and no match that has been marked" {
  set_time_limit(120s)
  (start, step) = each(
    (Start.viewing, headings.stare),
    (Start.viewing, headings.gray),
    (Start.trial, headings.marked),
  )

  tab = open_at(start, step, window: narrow)
  tab.set_frame_rate(1)
  wait(22s)
  expect heading(tab) == step
}
