// The state of this visit, and what the person can do to it.
import browser
import ./notebook
import ./scene { Look, Scene }
import ./screens { Order, Screen, Subject }
import ./session { Hold, Session }
import ./trials { Trial }
import ./verdicts
import ./wake_lock

// The studio's controls show these at once, and its picture follows when the session allows.
pub var scene = Scene {}
pub var look = Look.painted

var order: Order = ""

var session = open_session()

// This is by the clock that `performance.now` reads.
var last_frame_ms = 0

var is_visible = Window.is_visible()

// How many times the viewer has gone to another tab or window.
pub var absences = 0

pub live screen = @session.screen
pub live age_ms = @session.age_ms
pub live is_moving_on = @session.queued is not none

// Every picture and list shows these, and not the notebook's, which can change fast enough to
// flash.
pub live painted_for = @session.painted_for

pub live is_adjusting = @screen.has_swatch()
pub live swatch_aim = @session.swatch.aim
pub live swatch_color = @session.swatch.shown.on_field()
pub live chosen_ghost = @session.swatch.chosen()

// The gray landscape is left in peace for as long as this person's ghosts usually last. A viewing
// keeps its matches, so that's just as long each time.
pub live bloom_ms = verdicts.learned_fade_ms(@painted_for).clamp(4000, 15_000)
pub live has_bloomed = @screen is :blooming(_) and @age_ms >= @bloom_ms

// On other screens there's nothing to time, and the page takes no frames.
live needs_frames =
  not @session.is_listening() or @session.needs_repaint(notebook.matches) or @screen.is_under_way()

// A browser drops the lock of a page that's hidden, so it's asked again when the page comes back.
live needs_wake_lock = @session.upcoming().is_under_way() and @is_visible

// This is for when the page loads. A second session would escape the first one's half second.
fn open_session() -> Session {
  first: Screen = if notebook.matches.is_empty() {
    :welcome
  } else {
    :studio(Scene {}, :painted, "")
  }

  Session(first, notebook.matches)
}

task keep_time {
  run while @needs_frames

  @last_frame_ms = (await Window.next_frame()).to_int_clamped()
  loop {
    now = await Window.next_frame()
    gap_ms = since_last_frame(now)
    @last_frame_ms = now.to_int_clamped()
    @session.advance(gap_ms, notebook.matches)
  }
}

fn since_last_frame(now: F64) -> Size { max(0, now.to_int_clamped() - @last_frame_ms) }

task keep_screen_awake {
  restart on @needs_wake_lock

  wake_lock.set(@needs_wake_lock)
}

task notice_other_tab {
  loop {
    await Window.wait_for(["visibilitychange"])
    @is_visible = Window.is_visible()
    if not @is_visible { note_absence() }
  }
}

// The page can still be seen behind another window.
task notice_other_window {
  loop {
    await Window.wait_for(["blur"])
    note_absence()
  }
}

fn note_absence() {
  @session.interrupt(:away)
  @absences += 1
}

pub fn begin(subject: Subject) { @session.go(:resting(subject)) }

pub fn begin_next_trial() {
  begin(:trial(Trial { patch: trials.next_patch(notebook.matches) }))
}

pub fn begin_checks() {
  if trials.first_check(notebook.matches) is some(first) { begin(:trial(first)) }
}

pub fn show_welcome() { @session.go(:welcome) }

pub fn show_studio(chosen: Scene, chosen_look: Look) {
  @scene = chosen
  @look = chosen_look
  @session.go(:studio(chosen, chosen_look, @order))
}

pub fn sort_matches(chosen: Order) {
  @order = chosen
  show_studio(@scene, @look)
}

pub fn rearrange() {
  show_studio(Scene { ..@scene, seed: @scene.seed + 1 }, @look)
}

// Leaves the stage.
pub fn leave() {
  has_nothing_to_show = notebook.matches.is_empty() and @screen.subject() is some(:trial(_))
  if has_nothing_to_show { show_welcome() } else { show_studio(@scene, :painted) }
}

pub fn resize_picture(width: Size) { @session.resize(width) }

pub fn note_picture(is_there: Bool) { @session.note_picture(is_there) }

pub fn aim_swatch(a: F64, b: F64) { @session.aim_swatch(a, b) }

pub fn nudge_swatch(a: F64, b: F64) { @session.nudge_swatch(a, b) }

// Holding never changes the matches.
pub fn hold(way: Hold) {
  claim never uses Storage

  @session.hold(way)
}

pub fn let_go(way: Hold) {
  claim never uses Storage

  @session.let_go(way)
}

// Takes the stage's next step.
pub fn proceed() {
  match @screen {
    :matching(_) => @session.mark_fade(since_last_frame(window.performance.now()))
    :reviewing(trial, _) => keep_match(trial)
    :paused(subject, _) => begin(subject)
    :blooming(seen) if @has_bloomed => show_studio(seen, :predicted)
    else => {}
  }
}

fn keep_match(trial: Trial) {
  made = @session.finished_match() else return
  notebook.add(made)
  if trial.next(notebook.matches) is some(next) { begin(:trial(next)) } else { leave() }
}

pub fn redo(trial: Trial) {
  if @session.is_listening() { begin(:trial(trial)) }
}
