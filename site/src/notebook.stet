// The matches, which are kept in this browser.
import storage
import ./book { Notebook, Removal }
import ./eyes { Match }

live saved = storage.slot("notebook", Notebook())

pub live matches = @saved.value.matches
pub live is_unreadable = @saved.is_unreadable

pub fn add(made: Match) { @saved.change(it => it.add(made)) }

pub fn remove(unwanted: Match) -> Removal? { @saved.change(it => it.remove(unwanted)) }

pub fn restore(removal: Removal) -> Bool { @saved.change(it => it.restore(removal)) }

pub fn set_vouched(shown: Match, is_vouched: Bool) {
  @saved.change(it => it.set_vouched(shown, is_vouched))
}

pub fn clear() { @saved.change(it => it.clear()) }
