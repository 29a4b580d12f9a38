import random
import ./color { Tint, hex }
import ./helpers { slip, with_ghost }
import ./trials

const blue = slip[2]
const others = slip[..2] + slip[3..]

// Beside these, the usual ghost of every color is gray.
const unseen = others.map(it => with_ghost(it, 0xaeaeae))

// The verdicts on just the matches that are added.
fn judge_beside(rest: [Match], added: [Match]) -> List<Verdict> {
  judge(rest.list() + added.list())[rest.size..].list()
}

test "the slip's Blue is about 90 from the usual ghost, and is the only one that's left out" {
  usual = eyes.usual_ghost(slip) else panic("six matches are enough")
  expect 88 * 88 <= usual.left_by(blue.stared_at).squared_distance(blue.ghost.tint()) <= 92 * 92
  expect judge(slip) == [:usual, :usual, :doubtful, :usual, :usual, :usual]
  expect counted(slip) == others
}

test "it takes five matches for one to be odd" {
  expect judge(slip[..5])[2] == :doubtful
  for size in 0..=4 {
    expect judge(slip[..size]) == List.filled(size, Verdict.usual)
  }
}

test "a match to gray isn't one of the five, is never odd, and doesn't move the usual ghost" {
  gray = Match { ..blue, stared_at: each(color.neutral, hex(0x000000), hex(0xffffff)) }
  expect judge_beside([gray], slip[..4]) == List.filled(4, Verdict.usual)
  expect judge(slip + List.filled(7, gray)) == judge(slip) + List.filled(7, Verdict.usual)
}

test "a ghost that's exactly 50 away isn't odd, and one that's 51 away is" {
  expect judge_beside(unseen, [with_ghost(blue, 0xcba2ad)]) == [:usual]
  expect judge_beside(unseen, [with_ghost(blue, 0xcaa1ac)]) == [:doubtful]
}

test "ghosts that are exactly 30 apart confirm each other, and no further" {
  expect judge_beside(unseen, [blue, with_ghost(blue, 0xe790ab)]) == [:confirmed, :confirmed]
  expect judge_beside(unseen, [blue, with_ghost(blue, 0xe890ab)]) == [:doubtful, :doubtful]
}

test "any other match to exactly that color can confirm, even its twin or one that isn't odd" {
  expect judge_beside(unseen, [blue, blue]) == [:confirmed, :confirmed]
  expect judge_beside(unseen, [with_ghost(blue, 0xcba2ad), with_ghost(blue, 0xcaa1ac)])
    == [:usual, :confirmed]
  expect judge_beside(unseen, [blue, Match { ..blue, stared_at: hex(0x7daefe) }])
    == [:doubtful, :doubtful]
}

test "the viewer's word matters only for a match that's odd and unconfirmed" {
  vouched = Match { ..blue, is_vouched: true }
  expect judge_beside(others, [vouched]) == [:trusted]
  expect judge_beside(others, [vouched, blue]) == [:confirmed, :confirmed]
  expect judge_beside(others[..3], [vouched]) == [:usual]
}

// Matches that a viewer could make, to few enough colors that some are repeated.
fn made_up(seed: u32) -> List<Match> {
  var rng = random.new(seed), matches = List<Match>()
  for _ in 0..rng.below(16) {
    matches.push(Match {
      stared_at: if rng.below(8) == 0 { color.neutral } else { trials.patches[rng.below(4)].color },
      ghost: Tint.polar(rng.float() * 7.0, rng.float() * 120.0).on_field(),
      fade_ms: 5000,
      is_vouched: rng.below(4) == 0,
    })
  }

  matches
}

// The rule in the README's words. It goes by angles and lengths, where the code multiplies out.
fn plain_verdicts(matches: [Match]) -> List<Verdict> {
  hued = matches.filter(it => it.stared_at != color.neutral)
  matches.map(matched => {
    if hued.size < 5 or not hued.has(matched) { return Verdict.usual }
    along = middle(hued.map(it => times_its_color(it).0))
    across = middle(hued.map(it => times_its_color(it).1))
    (seen, ghost) = (matched.stared_at.tint(), matched.ghost.tint())
    expected = Tint.polar(seen.hue() + across.atan2(along), seen.strength() * along.hypot(across))
    if apart(ghost, expected) <= 50.0 { return Verdict.usual }
    alike = matches.count(
      it => it.stared_at == matched.stared_at and apart(it.ghost.tint(), ghost) <= 30.0
    )
    if alike > 1 { :confirmed } else if matched.is_vouched { :trusted } else { :doubtful }
  })
}

fn times_its_color(matched: Match) -> (F64, F64) {
  (seen, ghost) = (matched.stared_at.tint(), matched.ghost.tint())
  (turn, scale) = (ghost.hue() - seen.hue(), ghost.strength() / seen.strength())
  (scale * turn.cos(), scale * turn.sin())
}

fn middle(numbers: [F64]) -> F64 {
  if numbers.size <= 2 { return numbers.sum() / F64(numbers.size) }
  middle(numbers.sorted()[1..numbers.size - 1])
}

fn apart(one: Tint, other: Tint) -> F64 {
  F64((one.a - other.a).pow(2) + (one.b - other.b).pow(2)).sqrt()
}

test "the verdicts are those of a plain model" {
  var seen = Set<Verdict>()
  for seed in 0..u32(500) {
    matches = made_up(seed)
    expect judge(matches) == plain_verdicts(matches)
    for verdict in judge(matches) { _ = seen.add(verdict) }
  }

  expect seen.size == 4
}

test "a match gets the same verdict in any order" (seed: u32) {
  matches = made_up(seed)
  var rng = random.new(seed), positions = List.filled_by(matches.size, i => i)
  rng.shuffle(edit positions)
  verdicts = judge(matches)
  expect judge(positions.map(i => matches[i])) == positions.map(i => verdicts[i])
}

test "any saved colors can be judged" (matches: List<Match>) {
  expect judge(matches.reversed()) == judge(matches).reversed()
}
