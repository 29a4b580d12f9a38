// The rules of the saved matches. Any tab may make these changes, in any order.
import json { Json }
import ./eyes { Match }

// `clearings` counts the times that the matches have been forgotten. It's saved with them, so that
// every tab can tell when an Undo is from before.
pub type Notebook { pub readonly matches: List<Match> = [], clearings: Int = 0 }
  claim every method { @clearings >= old @clearings }

pub Notebook is Json

// What's needed to undo a removal.
pub type Removal { matched: Match, position: Size, clearings: Int }

pub fn Notebook.new() -> Notebook { Notebook {} }

pub fn Notebook.add(edit self, made: Match) {
  claim @matches == old @matches + [made]

  @matches.push(made)
}

// Gives none if the match had already gone, which a tab may not have heard.
pub fn Notebook.remove(edit self, unwanted: Match) -> Removal? {
  claim match result {
    some(removal) => is_meant(old @matches, unwanted, removal.matched)
      and is_with(old @matches, @matches, removal.matched, removal.position)
    none => is_gone(old @matches, unwanted) and @matches == old @matches
  }

  position = try @position_of(unwanted)
  Removal { matched: @matches.remove(position), position, clearings: @clearings }
}

// Gives the viewer's word for a match, or takes it back.
pub fn Notebook.set_vouched(edit self, shown: Match, is_vouched: Bool) {
  // No match is lost or moved, and each keeps its colors and its time.
  claim @matches.size == old @matches.size
  claim every i, stored in old @matches { is_same_but_for_word(stored, @matches[i]) }

  // The word goes to that very match, and to no other.
  claim if is_gone(old @matches, shown) {
    @matches == old @matches
  } else {
    any i, stored in old @matches {
      is_meant(old @matches, shown, stored)
        and @matches[i].is_vouched == is_vouched
        and (every j, other in old @matches { j == i or @matches[j] == other })
    }
  }

  position = @position_of(shown) else return
  @matches[position].is_vouched = is_vouched
}

// A row can be behind the notebook, so its match may have been vouched for since, or left out.
fn Notebook.position_of(self, shown: Match) -> Size? {
  if @matches.find(shown) is some(position) { return position }
  @matches.find(Match { ..shown, is_vouched: not shown.is_vouched })
}

spec fn is_same_but_for_word(one: Match, other: Match) -> Bool {
  Match { ..one, is_vouched: other.is_vouched } == other
}

// Of two matches that differ only in the viewer's word, a row means the one that it shows.
spec fn is_meant(matches: [Match], shown: Match, stored: Match) -> Bool {
  if matches.has(shown) { stored == shown } else { is_same_but_for_word(stored, shown) }
}

spec fn is_gone(matches: [Match], shown: Match) -> Bool {
  every stored in matches { not is_same_but_for_word(stored, shown) }
}

// Returns whether the match was put back.
pub fn Notebook.restore(edit self, removal: Removal) -> Bool {
  claim result == (removal.clearings == @clearings)
  claim if result {
    is_with(@matches, old @matches, removal.matched, min(removal.position, old @matches.size))
  } else {
    @matches == old @matches
  }

  if removal.clearings != @clearings { return false }
  @matches.insert(min(removal.position, @matches.size), removal.matched)
  true
}

pub fn Notebook.clear(edit self) {
  claim @matches.is_empty()

  @matches.clear()
  @clearings += 1
}

spec fn is_with(longer: [Match], shorter: [Match], extra: Match, position: Int) -> Bool {
  0 <= position <= shorter.size and longer == shorter[..position] + [extra] + shorter[position..]
}

// The claims' account of all that tabs can do to a notebook while an Undo is on offer.
pub type Change = add(Match) | remove(Match) | restore(Removal) | set_vouched(Match, Bool) | clear

fn changed(before: Notebook, change: Change) -> Notebook {
  claim result.clearings == before.clearings + (if change is :clear { 1 } else { 0 })

  var notes = copy before
  match change {
    :add(made) => notes.add(made)
    :remove(unwanted) => _ = notes.remove(unwanted)
    :restore(removal) => _ = notes.restore(removal)
    :set_vouched(shown, is_vouched) => notes.set_vouched(shown, is_vouched)
    :clear => notes.clear()
  }

  notes
}

fn after(before: Notebook, changes: [Change]) -> Notebook {
  claim result.clearings >= before.clearings

  var notes = copy before
  for change in changes { notes = changed(notes, change) }
  notes
}

spec fn removal_of(before: Notebook, unwanted: Match) -> Removal? {
  var notes = copy before
  notes.remove(unwanted)
}

// An Undo that comes straight after its removal leaves the matches as they were.
pub proof fn undo_puts_it_back(before: Notebook, unwanted: Match) {
  claim if removal_of(before, unwanted) is some(removal) {
    changed(changed(before, :remove(unwanted)), :restore(removal)).matches == before.matches
  }
}

// Once the matches have been forgotten, no Undo from before adds to the next person's.
pub proof fn forgetting_is_final(
  before: Notebook,
  unwanted: Match,
  earlier: [Change],
  later: [Change],
) {
  removed = changed(before, :remove(unwanted))
  forgotten = changed(after(removed, earlier), :clear)
  now = after(forgotten, later)
  claim if removal_of(before, unwanted) is some(removal) {
    changed(now, :restore(removal)).matches == now.matches
  }
}
