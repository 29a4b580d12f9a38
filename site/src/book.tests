import json
import ./color { hex }

const blue = Match { stared_at: hex(0x7daeff), ghost: hex(0xd999ac), fade_ms: 14_000 }
const vouched_blue = Match { ..blue, is_vouched: true }
const quicker_blue = Match { ..blue, fade_ms: 3000 }

test "a notebook from before there were doubts opens, with no match vouched for or a check" {
  saved = `{"matches":[{"stared_at":{"red":125,"green":174,"blue":255},"ghost":{"red":217,"green":153,"blue":172},"fade_ms":14000}],"clearings":1}`
  [opened] = json.decode<Notebook>(saved).matches else panic("there should be one match")
  expect opened == blue and not opened.is_vouched and not opened.is_check
}

test "vouching changes just that match, however often it's pressed, and can be taken back" {
  var notes = Notebook { matches: [quicker_blue, blue] }
  for _ in 0..2 {
    notes.set_vouched(blue, true)
    expect notes.matches == [quicker_blue, vouched_blue]
  }

  notes.set_vouched(each(blue, vouched_blue), false)
  expect notes.matches == [quicker_blue, blue]
}

test "vouching for a match that has gone changes nothing" {
  var notes = Notebook { matches: [quicker_blue] }
  notes.set_vouched(blue, true)
  expect notes.matches == [quicker_blue]
}

test "a row that's behind still removes its match, and Undo brings back the latest word" {
  (shown, stored) = each((blue, vouched_blue), (vouched_blue, blue))
  var notes = Notebook { matches: [stored, quicker_blue] }
  removal = notes.remove(shown) else panic("it wasn't removed")
  expect notes.matches == [quicker_blue]
  expect notes.restore(removal)
  expect notes.matches == [stored, quicker_blue]
}

test "of two matches that differ only in the viewer's word, the one that's shown is removed" {
  (first, second) = each((blue, vouched_blue), (vouched_blue, blue))
  var notes = Notebook { matches: [first, second] }
  _ = notes.remove(second)
  expect notes.matches == [first]
}
