// Learns from someone's matches which ghost each color leaves for them.
import json { Json }
import ./color { Rgb, Tint }

// A ghost that's still there after a minute is recorded as lasting a minute.
pub const longest_fade_ms = 60_000

pub type FadeMs = Int where 0 <= it <= longest_fade_ms

// The color that was stared at, the swatch that matched its ghost, and how long the ghost lasted.
// `is_vouched` is the viewer's word that it should count, however odd it is. `is_check` means that
// it was made to check a doubtful color, and so belongs to no round.
pub data Match {
  stared_at: Rgb,
  ghost: Rgb,
  fade_ms: FadeMs,
  is_vouched: Bool = false,
  is_check: Bool = false,
}

pub Match is Json

// Until we know better, a ghost is the exact opposite of its color, and this much as strong.
const assumed_strength = 0.35
const assumed_fade_ms = 8000

// The assumption counts for this much of a match at the very same hue.
const assumption_weight = 0.03

// This sets how far a match's lesson spreads. It counts half at 24 degrees from its own hue.
const hue_focus = 8.0

// However far off its hue, a match still says something about how strong someone's ghosts are.
const least_weight = 0.01

// What one match teaches: how its ghost is `turned` from its color, which has this hue.
type Lesson { hue: F64, along: F64, across: F64 }

pub type Eyes { lessons: List<Lesson> }

pub fn Eyes.new(matches: [Match]) -> Eyes { Eyes { lessons: matches.filter_map(lesson_from) } }

// Gray has no hue, so a match to it teaches nothing.
fn lesson_from(matched: Match) -> Lesson? {
  (seen, ghost) = (matched.stared_at.tint(), matched.ghost.tint())
  size = F64(seen.squared_distance(color.no_tint))
  if size == 0.0 { return none }
  Lesson {
    hue: seen.hue(),
    along: F64(seen.a * ghost.a + seen.b * ghost.b) / size,
    across: F64(seen.a * ghost.b - seen.b * ghost.a) / size,
  }
}

// `along` times a tint, plus `across` times that tint a quarter of the way round the hue circle.
// It's left for the caller to round.
fn turned(seen: Tint, along: F64, across: F64) -> (F64, F64) {
  (a, b) = (F64(seen.a), F64(seen.b))
  (along * a - across * b, along * b + across * a)
}

// Predicts a color's ghost by averaging the lessons, and heeding most those of the nearest hues.
pub fn Eyes.ghost_of(self, paint: Rgb) -> Tint {
  seen = paint.tint()
  hue = seen.hue()
  var total = assumption_weight, along = -assumed_strength * assumption_weight, across = 0.0
  for lesson in @lessons {
    weight = least_weight + (hue_focus * ((hue - lesson.hue).cos() - 1.0)).exp()
    total += weight
    along += weight * lesson.along
    across += weight * lesson.across
  }

  (a, b) = turned(seen, along, across)
  Tint.rounded(a / total, b / total)
}

// The middle one of someone's lessons, which a few wild matches can't drag far.
pub type UsualGhost { along: F64, across: F64 }

// Gives none if fewer than five matches teach anything, which is too few to say what's usual.
pub fn usual_ghost(matches: [Match]) -> UsualGhost? {
  claim (result is none) == (matches.count(it => it.stared_at.tint() != color.no_tint) < 5)

  lessons = matches.filter_map(lesson_from)
  if lessons.size < 5 { return none }
  UsualGhost {
    along: median(lessons.map(it => it.along)),
    across: median(lessons.map(it => it.across)),
  }
}

pub fn UsualGhost.left_by(self, paint: Rgb) -> Tint {
  (a, b) = turned(paint.tint(), @along, @across)
  Tint.rounded(a, b)
}

fn median(numbers: [F64]) -> F64 {
  require numbers.size > 0

  sorted = numbers.sorted()
  (sorted[(sorted.size - 1) / 2] + sorted[sorted.size / 2]) / 2.0
}

// The median time that the ghosts lasted, rounded down. A match left gray had no ghost to time.
pub fn usual_fade_ms(matches: [Match]) -> Int {
  times = matches.filter(it => it.ghost != color.neutral).map(it => F64(it.fade_ms))
  if times.is_empty() { return assumed_fade_ms }
  median(times).floor().to_int_clamped()
}
