// The matches, which are kept in this browser.
import json { Json }
import storage
import ./eyes { Match }

data Notebook { matches: List<Match> = [] }
Notebook is Json

live saved = storage.slot("notebook", Notebook {})

pub live matches = @saved.value.matches

pub fn add(made: Match) { @saved.change(it => it.matches.push(made)) }

// Returns false if it had already gone, which a tab may not have heard.
pub fn remove(unwanted: Match) -> Bool {
  @saved.change(it => {
    at = it.matches.find(unwanted) else return false
    _ = it.matches.remove(at)
    true
  })
}

pub fn restore(position: Int, removed: Match) {
  @saved.change(it => it.matches.insert(min(position, it.matches.size), removed))
}

pub fn clear() { @saved.set(Notebook {}) }
