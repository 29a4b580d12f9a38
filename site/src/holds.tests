// Holding a gray landscape, to bring its paint back.
import random
import test_tabs { BoundingBox, BrowserTab, becomes_true, css, wait }
import ./color { Rgb, hex }
import ./headings
import ./helpers {
  click_and_wait, color_in, expect_steady, go_away, gray_sky, heading, mark_fade, open_at,
  open_page, picture, reach, save_matches, saved_colors, saved_matches, sky_color, slip, slip_sky,
}

with test_tabs

fn expect_held(tab: BrowserTab, sky: Rgb = slip_sky) {
  expect sky_color(tab) == sky and heading(tab) == headings.stare
  expect tab.count(css(".ring")) == 0 and tab.texts(css("button")) == ["Stop"]
  expect tab.name_of(picture) == "Mountain lake, painted"
}

fn expect_gray(tab: BrowserTab) {
  expect sky_color(tab) == gray_sky and heading(tab) == headings.gray
  expect tab.texts(css("button")) == ["Stop"]
}

// This is for just after letting go.
fn expect_peace(tab: BrowserTab, peace: Duration) {
  wait(400ms)
  expect_gray(tab)
  wait(peace - 1400ms)
  expect_gray(tab)
  wait(2s)
  expect sky_color(tab) == gray_sky and heading(tab) == headings.bloomed
  expect tab.is_visible("See the prediction") and tab.is_visible("Watch again")
}

fn hold_arrow(tab: BrowserTab, time: Duration) {
  tab.key_down("down")
  wait(time)
}

test "holding the down arrow brings the paint back, and letting go leaves the gray in peace again" {
  set_time_limit(120s)
  tab = open_at(:viewing, headings.stare)
  expect sky_color(tab) == hex(0xf8910f) and tab.count(css(".ring")) == 1
  reach(tab, headings.bloomed)
  expect sky_color(tab) == gray_sky
  hold_arrow(tab, 3s)
  expect_held(tab, sky: hex(0xf8910f))
  tab.press("space")
  tab.key_repeat("down")
  wait(1s)
  expect_held(tab, sky: hex(0xf8910f))
  tab.key_up("down")
  expect_peace(tab, 8s)
  tab.press("space")
  reach(tab, headings.typical_studio)
}

test "a down arrow that's held from the stare does nothing, though it repeats" {
  set_time_limit(120s)
  tab = open_at(:viewing, headings.stare, matches: slip)
  wait(9400ms)
  tab.key_down("down")
  for step in 1..=24 {
    wait(500ms)
    tab.key_repeat("down")
    if step < 20 { expect sky_color(tab) == slip_sky }
    if step > 20 { expect_gray(tab) }
  }

  tab.key_up("down")
  wait(2s)
  expect_gray(tab)
  hold_arrow(tab, 400ms)
  expect_held(tab)
}

test "going to another window or tab lets go, and Escape during a hold gives the studio" {
  set_time_limit(120s)
  tab = open_at(:viewing, headings.bloomed, matches: slip)
  hold_arrow(tab, 2s)

  // The arrow stays down here, since the page would never hear of its release.
  go_away(tab, 2s, is_window: each(false, true))
  tab.key_repeat("down")
  wait(400ms)
  expect_gray(tab)
  tab.key_up("down")
  hold_arrow(tab, 2s)
  expect_held(tab)
  tab.press("escape")
  reach(tab, headings.studio)
  tab.key_up("down")

  tab.click("Watch it bloom")
  wait(7900ms)
  expect heading(tab) == headings.rest
  wait(20s)
  expect heading(tab) == headings.stare and tab.count(css(".ring")) == 1
  wait(3s)
  expect_gray(tab)
}

test "Stop works in a hold's first half second, even if the hold ends meanwhile" {
  tab = open_at(:viewing, headings.gray, matches: slip)
  tab.key_down("down")
  expect becomes_true(400ms, () => heading(tab) == headings.stare)
  tab.click("Stop")
  tab.key_up("down")
  wait(1s)
  expect heading(tab) == headings.studio
}

test "the arrow is let go with Control down, or after its hold took the focused button away" {
  tab = open_at(:viewing, headings.bloomed, matches: slip)
  tab.focus("Watch again")
  hold_arrow(tab, 1s)
  expect_held(tab)
  tab.key_down("ctrl")
  tab.key_up("down")
  wait(400ms)
  expect_gray(tab)
}

fn colors_of_picture(tab: BrowserTab) -> List<Rgb?> {
  List.filled_by(12, i => color_in(tab, picture, F64(i + 1) / 13.0, F64(i * 5 % 12 + 1) / 13.0))
}

test "whenever another tab removes the matches, a hold gives the same picture and the same peace" {
  set_time_limit(120s)
  tab = open_page(matches: slip)
  tab.click("Rearrange")
  tab.click("Watch it bloom")
  reach(tab, headings.stare)
  stared_at = colors_of_picture(tab)
  reach(tab, each(headings.stare, headings.bloomed))
  save_matches(tab, [])
  reach(tab, headings.bloomed)
  hold_arrow(tab, 2s)
  expect_held(tab)
  expect colors_of_picture(tab) == stared_at
  tab.key_up("down")
  expect_peace(tab, 6s)

  // The next viewing is for the matches as they are now.
  tab.click("Watch again")
  reach(tab, headings.stare)
  expect sky_color(tab) == hex(0xf8910f)
}

test "drumming on the arrow changes the picture at most twice a second" {
  set_time_limit(120s)
  tab = open_at(:viewing, headings.bloomed, matches: slip)
  expect_steady(
    tab,
    step => if step % 2 == 0 { tab.key_down("down") } else { tab.key_up("down") },
    () => {
      expect sky_color(tab) == if heading(tab) == headings.stare { slip_sky } else { gray_sky }
      sky_color(tab)
    },
    pokes: 24,
  )

  wait(500ms)
  expect_gray(tab)
}

fn hold_mouse(tab: BrowserTab, time: Duration) {
  tab.point_at(picture, 100.0, 100.0)
  tab.pointer_down()
  wait(time)
}

test "the mouse holds the picture for longer than a stare, and again, and nothing is saved" {
  set_time_limit(120s)
  tab = open_at(:viewing, headings.gray, matches: slip)
  notebook = tab.stored(:local, "notebook")
  wait(1400ms)
  for seconds in [30, 2] {
    hold_mouse(tab, 0s)
    for _ in 0..seconds {
      wait(1s)
      expect_held(tab)
    }

    tab.pointer_up()
    expect_peace(tab, 6s)
  }

  expect tab.stored(:local, "notebook") == notebook and saved_matches(tab) == slip
}

test "the picture stays painted until the arrow and the mouse are both let go, even off it" {
  set_time_limit(120s)
  tab = open_at(:viewing, headings.bloomed, matches: slip)
  hold_arrow(tab, 2s)
  hold_mouse(tab, 2s)
  tab.key_up("down")
  wait(2s)
  expect_held(tab)
  tab.point_at(css("footer"), 10.0, 60.0)
  wait(1s)
  expect_held(tab)
  tab.pointer_up()
  wait(400ms)
  expect_gray(tab)
}

test "the dot is part of the picture, and the gray beside it isn't" {
  tab = open_at(:viewing, headings.bloomed, matches: slip)
  beside = tab.bounding_box(picture).x - 2.0
  tab.point_at(css(".field"), beside, 100.0)
  tab.pointer_down()
  tab.point_at(picture, 100.0, 100.0)
  wait(1s)
  expect sky_color(tab) == gray_sky and heading(tab) == headings.bloomed
  tab.pointer_up()
  tab.hover(css(".dot"))
  tab.pointer_down()
  wait(1s)
  expect_held(tab)
}

test "a finger that rests on the picture from the stare does nothing, even beside another hold" {
  set_time_limit(120s)
  tab = open_at(:viewing, headings.stare, matches: slip)
  wait(9400ms)
  tab.finger_down(picture, 100.0, 100.0)
  wait(9800ms)
  expect sky_color(tab) == slip_sky
  wait(600ms)
  expect_gray(tab)
  tab.finger_move(picture, 120.0, 110.0)
  wait(1600ms)
  expect_gray(tab)
  tab.finger_down(picture, 300.0, 100.0, finger: 2)
  wait(1s)
  expect_held(tab)
  tab.finger_up(finger: 2)
  wait(1s)
  expect_gray(tab)
  tab.finger_up()
  wait(2s)
  expect_gray(tab)
  tab.finger_down(picture, 100.0, 100.0)
  wait(400ms)
  expect_held(tab)
}

test "a touch that's interrupted lets go, and turning the phone doesn't" {
  tab = open_at(:viewing, headings.gray, matches: slip)
  tab.finger_down(picture, 100.0, 100.0)
  wait(1s)
  tab.resize(390, 800)
  wait(1s)
  expect_held(tab)
  tab.cancel_touch()
  expect_peace(tab, 6s)
}

test "a resize doesn't end the mouse's hold, though it ends its drag" {
  set_time_limit(120s)
  tab = open_at(:viewing, headings.gray, matches: slip)
  tab.hover(css(".dot"))
  tab.pointer_down()
  wait(1s)
  tab.resize(1000, 700)
  tab.hover(css(".dot"))
  wait(2s)
  expect_held(tab)
  tab.pointer_up()
  wait(400ms)
  expect_gray(tab)

  tab.resize(1280, 800)
  click_and_wait(tab, "Stop")
  tab.click("Match 6 more ghosts")
  reach(tab, headings.ghost)
  mark_fade(tab)
  tab.point_at(css(".field"), 640.0, 276.0)
  tab.pointer_down()
  tab.point_at(css(".field"), 560.0, 276.0)
  tab.resize(1000, 700)
  tab.point_at(css(".field"), 560.0, 356.0)
  tab.pointer_up()
  tab.press("space")
  expect saved_colors(tab)[6] == (hex(0xff8a3f), hex(0x8db8af))
}

// Way 0 is the arrow, and the others are fingers. This keeps its own list of those that are down.
test "in any mix of fingers and the arrow, the picture is painted just while one is down" {
  set_time_limit(120s)
  var chance = random.new(each(1, 2))
  tab = open_at(:viewing, headings.bloomed, matches: slip)
  var down = Set<Int>()
  for _ in 0..24 {
    way = chance.below(3)
    match (way, down.has(way)) {
      (0, false) => tab.key_down("down")
      (0, true) => tab.key_up("down")
      (_, false) => tab.finger_down(picture, 200.0 * F64(way), 100.0, finger: way)
      (_, true) => tab.finger_up(finger: way)
    }

    if not down.add(way) { _ = down.swap_remove(way) }
    wait(1s)
    if down.is_empty() { expect_gray(tab) } else { expect_held(tab) }
  }
}

fn places(tab: BrowserTab) -> List<BoundingBox> {
  tab.bounding_boxes(css(".field :is(canvas, .dot)"))
}

test "the advice says how to hold the picture, and neither it nor the dot moves" {
  set_time_limit(120s)
  (has_touch, width, advice) = each(
    (true, 390, "Hold the picture to bring the bloom back."),
    (false, 1280, "Hold the picture, or the down arrow, to bring the bloom back."),
  )

  tab = open_at(:viewing, headings.stare, matches: slip, window: (width, 800), has_touch: has_touch)
  in_stare = places(tab)
  reach(tab, headings.gray)
  expect places(tab) == in_stare and not tab.has_text(css("footer"), advice)
  reach(tab, headings.bloomed)
  expect tab.texts(css(".advice")) == ["Any that you saw was your own. {advice}"]
  expect places(tab) == in_stare
  tab.finger_down(picture, 100.0, 100.0)
  wait(2s)
  expect_held(tab)
  expect places(tab) == in_stare and not tab.has_text(css("footer"), advice)
  tab.finger_up()
  wait(1s)
  expect_gray(tab)
  expect places(tab) == in_stare
}
