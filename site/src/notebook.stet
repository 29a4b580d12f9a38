// The matches, which are kept in this browser.
import json { Json }
import storage
import ./eyes { Match }

data Notebook { matches: List<Match> = [] }
Notebook is Json

live saved = storage.slot("notebook", Notebook {})

pub live matches = @saved.value.matches

pub fn add(made: Match) { @saved.change(it => it.matches.push(made)) }
