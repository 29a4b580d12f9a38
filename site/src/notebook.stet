// The matches, which are kept in this browser.
import json { Json }
import storage
import ./eyes { Match }

data Notebook { matches: List<Match> = [] }
Notebook is Json

live saved = storage.slot("notebook", Notebook {})

pub live matches = @saved.value.matches

pub fn add(made: Match) { @saved.change(it => it.matches.push(made)) }

pub fn remove(unwanted: Match) {
  @saved.change(it => if it.matches.find(unwanted) is some(at) { _ = it.matches.remove(at) })
}

pub fn restore(position: Int, removed: Match) {
  @saved.change(it => it.matches.insert(min(position, it.matches.size), removed))
}

pub fn clear() { @saved.set(Notebook {}) }
