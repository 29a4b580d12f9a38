import ./color { Rgb }
import ./helpers
import ./scene { Scene }
import ./screens { Subject }

const coral = Trial { patch: trials.patches[0] }
const green = Trial { patch: trials.patches[1] }

// Frames come every 100 ms here, and a change of screen takes one of its own.
fn run(edit session: Session, ms: Int) {
  for _ in 0..ms / 100 { session.advance(100, []) }
}

fn matching_coral() -> Session {
  var session = Session(:resting(:trial(coral)), [])
  run(edit session, 23_200)
  session
}

test "a trial is a rest, a stare, and then a match" {
  var session = Session(:resting(:trial(coral)), [])
  run(edit session, 8000)
  expect session.screen == :resting(:trial(coral))
  run(edit session, 15_100)
  expect session.screen == :staring(:trial(coral))
  run(edit session, 4300)
  expect session.screen == :matching(coral)
  session.nudge_swatch(-40.0, 0.0)
  session.mark_fade(0)
  run(edit session, 600)
  expect session.finished_match()
    == Match { stared_at: coral.patch.color, ghost: color.hex(0x93b7af), fade_ms: 4200 }
}

test "a landscape is stared at for 20 seconds, and then stays gray" {
  var session = Session(:resting(:landscape(Scene {})), [])
  run(edit session, 28_100)
  expect session.screen == :staring(:landscape(Scene {}))
  run(edit session, 100_000)
  expect session.screen == :blooming(Scene {})
}

test "a ghost that's never marked waits, and counts as lasting a minute" {
  var session = matching_coral()
  run(edit session, 90_000)
  session.mark_fade(0)
  run(edit session, 100)
  expect session.screen == :reviewing(coral, 60_000)
}

test "an interrupted rest or stare is paused, whatever its subject and however far it had got" {
  subject = each(Subject.trial(coral), Subject.landscape(Scene {}))
  var session = Session(:resting(subject), [])
  run(edit session, each(0, 4000, 8000, 8100, 15_000, 23_100))
  session.interrupt(:away)
  run(edit session, 30_000)
  expect session.screen == :paused(subject, :away)
}

test "an interrupted match has to be started again" {
  var session = matching_coral()
  session.interrupt(:away)
  run(edit session, 30_000)
  expect session.screen == :paused(:trial(coral), :away)
}

test "an interruption doesn't lose a fade that has been marked" {
  var session = matching_coral()
  run(edit session, 3000)
  session.mark_fade(0)
  session.interrupt(:away)
  run(edit session, 100)
  session.interrupt(:away)
  run(edit session, 1000)
  expect session.screen == :reviewing(coral, 3000)
}

test "a rest goes on without its picture, and leads to a stare only if that's back in time" {
  (is_back, next) =
    each((true, Screen.staring(:trial(coral))), (false, Screen.paused(:trial(coral), :lost)))
  var session = Session(:resting(:trial(coral)), [])
  session.note_picture(false)
  run(edit session, 8000)
  expect session.screen == :resting(:trial(coral))
  session.note_picture(is_back)
  run(edit session, 100)
  expect session.screen == next
}

type Move = wait(u8) | begin_coral | begin_green | leave | mark | interrupt | resize(u8)

// This keeps a clock of its own, and judges the session only by what it shows.
test "whatever is pressed, screens are steady and a match is of the last color shown" (
  moves: List<Move>,
) {
  var session = Session(:resting(:trial(coral)), [])
  var shown = copy session.screen, shown_ms = 0, last_color: Rgb? = none
  for move in moves {
    match move {
      :wait(_) => {}
      :begin_coral => session.go(:resting(:trial(coral)))
      :begin_green => session.go(:resting(:trial(green)))
      :leave => session.go(:welcome)
      :mark => session.mark_fade(0)
      :interrupt => session.interrupt(:away)
      :resize(width) => session.resize(width)
    }

    for _ in 0..(if move is :wait(frames) { Int(frames) } else { 1 }) {
      session.advance(200, [])
      shown_ms += 200
      if session.screen == shown { continue }
      expect shown_ms >= 500
      if session.screen is :staring(:trial(trial)) {
        expect shown is :resting(_) and shown_ms >= 8000
        last_color = trial.patch.color
      }

      (shown, shown_ms) = (session.screen, 0)
    }

    if session.finished_match() is some(made) { expect made.stared_at == last_color }
  }
}

test "a check keeps its run through a pause, and its match is marked as a check" {
  check = Trial { ..coral, check: trials.Check { number: 2, later: [green.patch] } }
  var session = Session(:resting(:trial(check)), [])
  run(edit session, 24_000)
  var interrupted = copy session
  interrupted.interrupt(each(Reason.away, Reason.resized, Reason.stalled, Reason.lost))
  expect interrupted.upcoming() is :paused(subject, _) and subject == :trial(check)
  session.mark_fade(0)
  run(edit session, 600)
  expect session.finished_match() is some(made) and made.is_check and not made.is_vouched
}

const lake_stare = Screen.staring(:landscape(Scene {}))
const gray_lake = Screen.blooming(Scene {})
const held_lake = Screen.topping_up(Scene {})

// Its next frame turns it gray.
fn end_of_stare() -> Session {
  var session = Session(:resting(:landscape(Scene {})), [])
  run(edit session, 28_100)
  session
}

test "a quick tap gives half a second of paint, and none in the gray's own first half second" {
  (gray_ms, tapped) = each((500, held_lake), (400, gray_lake))
  var session = end_of_stare()
  run(edit session, 100 + gray_ms)
  session.hold(:arrow)
  run(edit session, 100)
  session.let_go(:arrow)
  run(edit session, 500)
  expect session.screen == tapped
  run(edit session, 100)
  expect session.screen == gray_lake
}

test "a hold that began in the stare's last frame does nothing" {
  var session = end_of_stare()
  session.hold(:pointer(1))
  expect session.screen == lake_stare
  run(edit session, 5000)
  expect session.screen == gray_lake
}

test "a hold doesn't undo Stop or Watch again, or last into the next viewing" {
  next = each(Screen.welcome, Screen.resting(:landscape(Scene {})))
  var session = end_of_stare()
  run(edit session, 1000)
  session.hold(:arrow)
  run(edit session, each(0, 100, 1000))
  session.go(next)
  session.let_go(:arrow)
  session.hold(:pointer(1))
  run(edit session, 600)
  expect session.screen == next
  session.go(:resting(:landscape(Scene {})))
  run(edit session, 40_000)
  expect session.screen == gray_lake
}

type Way = key | thumb | mouse
type HandMove = press(Way) | lift(Way) | leave_window | turn_phone | save(Bool) | stay(Bool)

fn hold_by(way: Way) -> Hold {
  if way is :key { :arrow } else { :pointer(Int(way)) }
}

// This keeps its own clock, and its own list of what's held.
test "a gray landscape follows the hand as closely as it can without flashing, in the same paints" (
  moves: List<HandMove>,
) {
  var session = end_of_stare(), saved = List<Match>()
  run(edit session, 100)
  var hand = List<Way>(), shown = gray_lake, shown_ms = 0
  for move in moves {
    match move {
      :press(way) => {
        session.hold(hold_by(way))
        hand.push(way)
      }
      :lift(way) => {
        session.let_go(hold_by(way))
        hand.retain(it => it != way)
      }
      :leave_window => {
        session.interrupt(:away)
        hand.clear()
      }
      :turn_phone => session.resize(300 + shown_ms)
      :save(has_matches) => saved = if has_matches { helpers.slip } else { [] }
      :stay(_) => {}
    }

    for _ in 0..(if move is :stay(is_long) {
      if is_long { 10 } else { 3 }
    } else {
      1
    }) {
      session.advance(100, saved)
      wanted = if hand.is_empty() { gray_lake } else { held_lake }
      if wanted != shown and shown_ms >= 500 {
        (shown, shown_ms) = (wanted, 0)
      } else {
        shown_ms += 100
      }

      expect session.screen == shown and session.painted_for.is_empty()
    }
  }
}
