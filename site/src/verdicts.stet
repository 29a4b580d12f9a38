// Decides which matches to learn from, so that one slip of the thumb can't spoil a landscape.
import ./color
import ./eyes { Eyes, Match, UsualGhost }

// These are distances in tint, of which an eye tells about 20 apart.
const odd_beyond = 50
const confirmed_within = 30

// The last three are for a match that's odd.
pub type Verdict = usual | confirmed | trusted | doubtful

// Each match is judged against all of them, so no verdict depends on another.
pub fn judge(matches: [Match]) -> List<Verdict> {
  usual = eyes.usual_ghost(matches)
  List.filled_by(matches.size, i => verdict_on(matches, i, usual))
}

fn verdict_on(matches: [Match], position: Size, usual: UsualGhost?) -> Verdict {
  if not is_odd(matches[position], usual else return :usual) { return :usual }
  if is_repeated(matches, position) { return :confirmed }
  if matches[position].is_vouched { :trusted } else { :doubtful }
}

fn is_odd(matched: Match, usual: UsualGhost) -> Bool {
  if matched.stared_at.tint() == color.no_tint { return false }
  matched.ghost.tint().squared_distance(usual.left_by(matched.stared_at)) > odd_beyond * odd_beyond
}

fn is_repeated(matches: [Match], position: Size) -> Bool {
  (stared_at, ghost) = (matches[position].stared_at, matches[position].ghost.tint())
  for i, other in matches {
    if i == position or other.stared_at != stared_at { continue }
    if other.ghost.tint().squared_distance(ghost) <= confirmed_within * confirmed_within {
      return true
    }
  }

  false
}

// Every match but the doubtful ones, in their order.
pub fn counted(matches: [Match]) -> List<Match> {
  var kept = List<Match>()
  for i, verdict in judge(matches) {
    if verdict != :doubtful { kept.push(matches[i]) }
  }

  kept
}

// All that the page learns from the saved matches, it learns through these two.
pub fn learned_eyes(matches: [Match]) -> Eyes { Eyes(counted(matches)) }

pub fn learned_fade_ms(matches: [Match]) -> Int { eyes.usual_fade_ms(counted(matches)) }
