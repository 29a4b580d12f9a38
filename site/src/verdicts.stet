// Decides which matches to learn from, so that one slip of the thumb can't spoil a landscape.
import ./color { Tint }
import ./eyes { Eyes, Match, UsualGhost }

// These are distances in tint, of which an eye tells about 20 apart.
const odd_beyond = 50
const confirmed_within = 30

// The last three are for a match that's odd.
pub type Verdict = usual | confirmed | trusted | doubtful

// The claims' own account of the rule.
spec fn is_within(one: Tint, other: Tint, distance: Int) -> Bool {
  (one.a - other.a) * (one.a - other.a) + (one.b - other.b) * (one.b - other.b)
    <= distance * distance
}

spec fn stands_out(matches: [Match], matched: Match) -> Bool {
  matched.stared_at.tint() != color.no_tint
    and eyes.usual_ghost(matches) is some(usual)
    and not is_within(matched.ghost.tint(), usual.left_by(matched.stared_at), 50)
}

spec fn is_seconded(matches: [Match], position: Int) -> Bool {
  any i, other in matches {
    i != position
      and other.stared_at == matches[position].stared_at
      and is_within(other.ghost.tint(), matches[position].ghost.tint(), 30)
  }
}

spec fn deserved(matches: [Match], position: Int) -> Verdict {
  matched = matches[position]
  match (stands_out(matches, matched), is_seconded(matches, position), matched.is_vouched) {
    (false, _, _) => :usual
    (true, true, _) => :confirmed
    (true, false, true) => :trusted
    (true, false, false) => :doubtful
  }
}

spec fn without_doubtful(matches: [Match]) -> [Match] {
  range_list(0, matches.size).filter(i => deserved(matches, i) != :doubtful).map(i => matches[i])
}

// Each match is judged against all of them, so no verdict depends on another.
pub fn judge(matches: [Match]) -> List<Verdict> {
  claim result.size == matches.size
  claim every i, verdict in result { verdict == deserved(matches, i) }

  usual = eyes.usual_ghost(matches)
  List.filled_by(matches.size, i => verdict_on(matches, i, usual))
}

fn verdict_on(matches: [Match], position: Size, usual: UsualGhost?) -> Verdict {
  if not is_odd(matches[position], usual else return :usual) { return :usual }
  if is_repeated(matches, position) { return :confirmed }
  if matches[position].is_vouched { :trusted } else { :doubtful }
}

fn is_odd(matched: Match, usual: UsualGhost) -> Bool {
  if matched.stared_at.tint() == color.no_tint { return false }
  matched.ghost.tint().squared_distance(usual.left_by(matched.stared_at)) > odd_beyond * odd_beyond
}

fn is_repeated(matches: [Match], position: Size) -> Bool {
  (stared_at, ghost) = (matches[position].stared_at, matches[position].ghost.tint())
  for i, other in matches {
    if i == position or other.stared_at != stared_at { continue }
    if other.ghost.tint().squared_distance(ghost) <= confirmed_within * confirmed_within {
      return true
    }
  }

  false
}

// Every match but the doubtful ones, in their order.
pub fn counted(matches: [Match]) -> List<Match> {
  claim result == without_doubtful(matches)

  // However unusual someone's eyes are, what they vouch for or match twice alike is believed.
  claim every i, matched in matches {
    if matched.is_vouched or is_seconded(matches, i) { result.has(matched) }
  }

  var kept = List<Match>()
  for i, verdict in judge(matches) {
    if verdict != :doubtful { kept.push(matches[i]) }
  }

  kept
}

// All that the page learns from the saved matches, it learns through these two.
pub fn learned_eyes(matches: [Match]) -> Eyes { Eyes(counted(matches)) }

pub fn learned_fade_ms(matches: [Match]) -> Int { eyes.usual_fade_ms(counted(matches)) }

pub proof fn doubtful_matches_teach_nothing(matches: [Match], others: [Match]) {
  claim if others == without_doubtful(matches) {
    identical(learned_eyes(matches), Eyes(others))
      and learned_fade_ms(matches) == eyes.usual_fade_ms(others)
  }
}
