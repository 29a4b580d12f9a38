import ./trials

fn at_hue(degrees: F64, strength: F64) -> Rgb {
  Tint.polar(degrees.to_radians(), strength).on_field()
}

fn matched(stared_at: Rgb, ghost: Rgb, fade_ms: FadeMs = 5000) -> Match {
  Match { stared_at, ghost, fade_ms }
}

fn is_close(one: Tint, other: Tint) -> Bool { one.squared_distance(other) <= 25 }

test "with no matches, a ghost is the opposite color and weaker" {
  expect Eyes([]).ghost_of(Tint { a: 100, b: -60 }.on_field()) == Tint { a: -35, b: 21 }
}

test "gray leaves no ghost, whatever was matched" (matches: List<Match>) {
  expect Eyes(matches).ghost_of(color.neutral) == color.no_tint
}

test "a match to gray teaches nothing" (ghost: Rgb, paint: Rgb) {
  expect Eyes([matched(color.neutral, ghost)]).ghost_of(paint) == Eyes([]).ghost_of(paint)
}

test "six matches teach a viewer's ghosts for the hues in between too" {
  // This viewer's ghosts are 25 degrees past the opposite hue, and half as strong.
  matches = List.filled_by(6, i => {
    hue = 60.0 * F64(i)
    matched(at_hue(hue, 120.0), at_hue(hue + 205.0, 60.0))
  })

  for step in 0..36 {
    hue = 10.0 * F64(step)
    expect is_close(Eyes(matches).ghost_of(at_hue(hue, 80.0)), at_hue(hue + 205.0, 40.0).tint())
  }
}

test "each hue keeps its own ghost" {
  (red, blue) = (at_hue(20.0, 120.0), at_hue(260.0, 120.0))
  (strong_green, faint_orange) = (at_hue(170.0, 80.0), at_hue(60.0, 20.0))
  eyes = Eyes([matched(red, strong_green), matched(blue, faint_orange)])
  expect is_close(eyes.ghost_of(red), strong_green.tint())
  expect is_close(eyes.ghost_of(blue), faint_orange.tint())
}

test "two matches to one color are averaged" {
  red = at_hue(20.0, 120.0)
  eyes = Eyes([matched(red, at_hue(200.0, 30.0)), matched(red, at_hue(200.0, 70.0))])
  expect is_close(eyes.ghost_of(red), at_hue(200.0, 50.0).tint())
}

test "the usual fade is the median of the ghosts that were seen" {
  (red, teal) = (at_hue(20.0, 120.0), at_hue(200.0, 40.0))
  seen = [matched(red, teal, 60_000), matched(red, teal, 3000), matched(red, teal, 5000)]
  expect usual_fade_ms(seen) == 5000
  expect usual_fade_ms([seen[1], seen[2], matched(red, color.neutral, 900)]) == 4000
  expect usual_fade_ms([seen[1], matched(red, teal, 3003)]) == 3001
  expect usual_fade_ms([]) == 8000
}

// How far a made-up viewer's ghosts are turned from their colors, and how strong they are. The
// swatch stops at a strength of 120, which is 59% of the strongest patch's.
type Degrees = Int where 120 <= it <= 240
type Percent = Int where 0 <= it <= 59

test "one round of the real patches teaches any even viewer's ghosts, at every hue" (
  turn: Degrees,
  percent: Percent,
  hue: u16,
) {
  matches = trials.patches[..trials.round_size].map(
    patch => matched(patch.color, seen_by(turn, percent, patch.color).on_field())
  )
  paint = at_hue(F64(hue), 110.0)
  expect is_close(Eyes(matches).ghost_of(paint), seen_by(turn, percent, paint))
}

fn seen_by(turn: Degrees, percent: Percent, paint: Rgb) -> Tint {
  tint = paint.tint()
  Tint.polar(tint.hue() + F64(turn).to_radians(), tint.strength() * F64(percent) / 100.0)
}

test "the order of the matches doesn't matter, beyond rounding" (matches: List<Match>, paint: Rgb) {
  expect Eyes(matches).ghost_of(paint).squared_distance(Eyes(matches.reversed()).ghost_of(paint))
    <= 2
}

test "a hue's only match counts, however many others came before or after it" {
  (red, teal) = (at_hue(20.0, 120.0), at_hue(200.0, 120.0))
  var matches = List.filled(100, matched(teal, color.neutral))
  matches.insert(each(0, 50, 100), matched(red, at_hue(200.0, 100.0)))

  // A hundred far-off matches of no color weigh about as much as this one, and so halve its ghost.
  expect is_close(Eyes(matches).ghost_of(red), at_hue(200.0, 50.0).tint())
}
