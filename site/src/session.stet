// Decides what's on the screen, and when it may change. The page draws a session's screen, painted
// for that session's matches and with its swatch, and has no other way to change it.
import ./eyes { FadeMs, Match }
import ./screens { Reason, Screen }
import ./swatch { Swatch }
import ./trials { Trial }
import ./widths { Widths }

pub const steady_ms = 500
const most_behind_ms = 1000

// A way of holding a landscape, to bring its paint back. A pointer is a finger or the mouse.
pub type Hold = arrow | pointer(id: Int)

// `painted_for` is the saved matches as they were when the screen was put up, or for a landscape
// that has turned gray, when its stare was. `age_ms` is how long the screen has been up, to a
// minute at most. That leaves out `behind_ms`, which was lost in stalls. `queued` is a screen that
// has been asked for, which comes as soon as this one has been steady for long enough.
pub type Session {
  pub readonly screen: Screen = :welcome,
  pub readonly painted_for: List<Match> = [],
  pub readonly age_ms: FadeMs = 0,
  pub readonly queued: Screen? = none,
  pub readonly swatch: Swatch = Swatch(),
  behind_ms: Int = 0,
  widths: Widths = Widths(),
  has_picture: Bool = true,
  holds: Set<Hold> = Set(),
}
  claim @behind_ms >= 0
  claim if @queued is some(next) { may_follow(@screen, @age_ms, next) }
  claim if @queued is some(next) { not is_stare_or_later(next) or next is :reviewing(_, _) }
  // Nothing flashes, since a screen is never replaced or repainted in its first half second.
  claim every method {
    if @screen != old @screen or @painted_for != old @painted_for {
      old @age_ms >= 500 and @age_ms == 0
    }
  }
  // A picture keeps its paints for as long as it's stared at.
  claim every method {
    if @screen == old @screen and is_stare_or_later(@screen) { @painted_for == old @painted_for }
  }
  // What a hold brings back is what was stared at, since a viewing keeps its matches to its end.
  claim every method {
    if @screen is :blooming(_) | :topping_up(_) { @painted_for == old @painted_for }
  }
  // Nothing is held until a landscape has turned gray, and a hold begins only by a press after
  // that.
  claim @screen is :blooming(_) | :topping_up(_) or @holds.is_empty()
  claim every method except [hold] {
    every way in @holds { (old @holds).has(way) }
  }
  // A hold lasts until it's let go, or the viewer goes away, or the viewing is over.
  claim every method except [let_go, interrupt] {
    if @screen is :blooming(_) | :topping_up(_) {
      every way in old @holds { @holds.has(way) }
    }
  }
  claim every method {
    if @screen != old @screen { may_follow(old @screen, old @age_ms, @screen) }
  }
  // Only the passing of time ages or replaces a screen, so no press can shorten a rest.
  claim every method except [advance, change_to] {
    @screen == old @screen
      and @painted_for == old @painted_for
      and @age_ms == old @age_ms
      and @behind_ms == old @behind_ms
  }
  // Only the viewer's own moves aim the swatch, until a rest puts it back to gray.
  claim every method except [aim_swatch, nudge_swatch] {
    @screen is :resting(_) or @swatch.aim == old @swatch.aim
  }
  // No press hurries its glide.
  claim every method except [advance, change_to] { @swatch.shown == old @swatch.shown }
  // A stare and its ghost go on only while all their picture's widths are within 5% of the widest.
  claim if @screen is :staring(_) | :matching(_) and @queued is none {
    @widths.least * 100 >= @widths.most * 95
  }
  claim every method {
    if old @screen is :staring(_) | :matching(_) {
      @widths.least <= old @widths.least and @widths.most >= old @widths.most
    }
  }
  // Nor do they go on without their picture, which is there only when the canvas says so.
  claim if @screen is :staring(_) | :matching(_) and @queued is none { @has_picture }
  claim every method except [note_picture] { @has_picture == old @has_picture }
  // Whatever is pressed, a step that has been called off never leads on to the next one.
  claim every method {
    if is_called_off(old self) {
      is_called_off(self) or (not is_stare_or_later(@screen) and @age_ms == 0)
    }
  }

// A stare, or a step that follows one. These count on what the eyes were doing just before.
spec fn is_stare_or_later(screen: Screen) -> Bool {
  screen is :staring(_) | :matching(_) | :reviewing(_, _) | :blooming(_) | :topping_up(_)
}

spec fn is_called_off(session: Session) -> Bool {
  session.queued is some(next) and not is_stare_or_later(next)
}

// A stare comes only after a whole rest, and the rest of a trial is about what was stared at.
spec fn may_follow(was: Screen, age_ms: Int, next: Screen) -> Bool {
  match next {
    :staring(subject) => was == :resting(subject) and age_ms >= 8000
    :matching(trial) => was == :staring(:trial(trial)) and age_ms >= 15_000
    :blooming(scene) =>
      (was == :staring(:landscape(scene)) and age_ms >= 20_000) or was == :topping_up(scene)
    :topping_up(scene) => was == :blooming(scene)
    :reviewing(trial, fade_ms) => was == :matching(trial) and fade_ms <= age_ms
    else => true
  }
}

pub fn Session.new(first: Screen, saved: [Match]) -> Session {
  proved require first.is_free_to_enter()
  claim not is_stare_or_later(result.screen) and result.age_ms == 0

  Session { screen: first, painted_for: saved }
}

// Lets a frame's time pass. This is the only place where the screen changes, or takes up the
// matches that are now saved.
pub fn Session.advance(edit self, gap_ms: Size, saved: [Match]) {
  // The age never runs ahead of the time that has really passed.
  claim @age_ms <= old @age_ms + gap_ms

  // A shape's stare or its ghost is called off once it's over a second behind.
  spec behind_ms = old @behind_ms + max(0, gap_ms - 255)
  spec queued = match (old @queued, old @screen) {
    (none, :staring(:trial(trial)) | :matching(trial)) if behind_ms > 1000 =>
      some(Screen.paused(:trial(trial), :stalled))
    else => old @queued
  }

  // Nobody is kept waiting once the screen has been steady.
  claim if old @age_ms >= 500 and queued is some(next) { step_of(self) == put_up(next, saved) }

  // A step that's left alone ends on time, and a steady picture catches up with the saved matches.
  // A steady landscape that has turned gray follows the hand. Until then a screen ages, and a
  // request waits its turn.
  spec is_held = not (old @holds).is_empty()
  spec age_ms = min(old @age_ms + min(gap_ms, 255), 60_000)
  spec waited = Step { ..step_of(old self), age_ms, behind_ms, queued }
  claim if old @age_ms < 500 { step_of(self) == waited }
  claim if queued is none {
    step_of(self) == match old @screen {
      :resting(subject) if old @age_ms >= 8000 =>
        put_up(if old @has_picture { :staring(subject) } else { :paused(subject, :lost) }, saved)
      :staring(:trial(trial)) if old @age_ms >= 15_000 => put_up(:matching(trial), saved)
      :staring(:landscape(scene)) if old @age_ms >= 20_000 =>
        put_up(:blooming(scene), old @painted_for)
      :blooming(scene) if old @age_ms >= 500 and is_held =>
        put_up(:topping_up(scene), old @painted_for)
      :topping_up(scene) if old @age_ms >= 500 and not is_held =>
        put_up(:blooming(scene), old @painted_for)
      :welcome | :studio(_, _, _) if old @age_ms >= 500 and old @painted_for != saved =>
        put_up(old @screen, saved)
      else => waited
    }
  }

  // A longer gap means that the page wasn't being shown, so most of it doesn't count.
  ms = u8(min(gap_ms, 255))
  if @is_late_with(gap_ms - ms) { @interrupt(:stalled) }
  if @due(saved) is some(next) {
    @change_to(next, saved)
  } else {
    @age_ms = min(@age_ms + ms, eyes.longest_fade_ms)
    @behind_ms += gap_ms - ms
  }

  @swatch.glide(ms)
}

// Puts up the screen that's due, and drops whatever shouldn't carry over to it.
fn Session.change_to(edit self, next: Screen, saved: [Match]) {
  proved require @due(saved) == next

  if next is :resting(_) { @swatch = Swatch() }
  if next is :staring(_) { @widths.forget_earlier() }
  if not next.can_be_held() {
    @painted_for = saved
    @holds.clear()
  }

  (@screen, @age_ms, @behind_ms, @queued) = (next, 0, 0, none)
}

fn Session.is_late_with(self, uncounted_ms: Int) -> Bool {
  @behind_ms + uncounted_ms > most_behind_ms
}

// The part of a session that says what's shown, and when.
spec data Step {
  screen: Screen,
  painted_for: [Match],
  age_ms: Int,
  behind_ms: Int,
  queued: Screen?,
}

spec fn step_of(session: Session) -> Step {
  Step {
    screen: session.screen,
    painted_for: session.painted_for,
    age_ms: session.age_ms,
    behind_ms: session.behind_ms,
    queued: session.queued,
  }
}

spec fn put_up(screen: Screen, saved: [Match]) -> Step {
  Step { screen, painted_for: saved, age_ms: 0, behind_ms: 0, queued: none }
}

// Whether the screen should be put up again, for matches that have changed. A step of a trial or a
// viewing is left as it is.
pub fn Session.needs_repaint(self, saved: [Match]) -> Bool {
  @screen.subject() is none and @painted_for != saved
}

fn Session.due(self, saved: [Match]) -> Screen? {
  if @age_ms < steady_ms { return none }
  if @queued is some(next) { return next }
  if @needs_repaint(saved) { return @screen }
  match @screen {
    :blooming(scene) if not @holds.is_empty() => :topping_up(scene)
    :topping_up(scene) if @holds.is_empty() => :blooming(scene)
    else => if @age_ms < (try @screen.duration_ms()) { none } else { @next_step() }
  }
}

// A step that couldn't go on without its picture doesn't begin without it either.
fn Session.next_step(self) -> Screen? {
  next = try @screen.successor()
  if @has_picture { next } else { next.pause_for(:lost) else next }
}

// Asks for a screen, in place of any that was asked for before.
pub fn Session.go(edit self, next: Screen) {
  proved require next.is_free_to_enter()
  claim @queued == next

  @queued = next
}

// Whether a press counts as an answer to this screen. One that comes sooner is the second half of a
// double press, and was meant for the screen before.
pub fn Session.is_listening(self) -> Bool { @queued is none and @age_ms >= steady_ms }

pub fn Session.aim_swatch(edit self, a: F64, b: F64) {
  if @screen.has_swatch() { @swatch.aim_at(a, b) }
}

pub fn Session.nudge_swatch(edit self, a: F64, b: F64) {
  if @screen.has_swatch() { @swatch.nudge(a, b) }
}

// A hold that begins any earlier does nothing, so that a resting thumb can't cost the bloom.
pub fn Session.hold(edit self, way: Hold) {
  claim every other: Hold {
    @holds.has(other)
      == ((old @holds).has(other) or (other == way and @screen is :blooming(_) | :topping_up(_)))
  }

  claim identical(self, Session { ..old self, holds: @holds })

  if @screen.can_be_held() { _ = @holds.add(way) }
}

pub fn Session.let_go(edit self, way: Hold) {
  claim every other: Hold {
    @holds.has(other) == ((old @holds).has(other) and other != way)
  }

  claim identical(self, Session { ..old self, holds: @holds })

  _ = @holds.swap_remove(way)
}

// A press can come at the end of a stall, before any frame has told of it.
pub fn Session.mark_fade(edit self, since_frame_ms: Size) {
  claim @queued == match (old @queued, @screen) {
    (none, :matching(trial)) if @age_ms >= 500 => if @behind_ms + since_frame_ms > 1000 {
      some(Screen.paused(:trial(trial), :stalled))
    } else {
      some(Screen.reviewing(trial, @age_ms))
    }
    else => old @queued
  }

  if @is_listening() and @screen is :matching(trial) {
    if @is_late_with(since_frame_ms) {
      @interrupt(:stalled)
    } else {
      @queued = :reviewing(trial, @age_ms)
    }
  }
}

// The screen that has been asked for, or else this one.
pub fn Session.upcoming(self) -> Screen { @queued else @screen }

// Pauses a step that this spoils. That includes a rest that's about to begin, since a window that
// has been left still gets frames.
pub fn Session.interrupt(edit self, reason: Reason) {
  claim @queued == match (old @queued, @screen, reason) {
    (none, :resting(subject), :away) | (none, :staring(subject), :away | :resized | :lost) =>
      some(Screen.paused(subject, reason))
    (some(:resting(subject)), _, :away) => some(Screen.paused(subject, reason))
    (none, :staring(:trial(trial)) | :matching(trial), _) =>
      some(Screen.paused(:trial(trial), reason))
    else => old @queued
  }

  // No rest or stare begins or goes on while nobody's there, and no ghost can still be marked.
  claim if reason is :away and @screen is :resting(_) | :staring(_) { is_called_off(self) }
  claim if reason is :away { @queued is not some(:resting(_)) }
  claim if @screen is :matching(_) { is_called_off(self) or old @queued is some(:reviewing(_, _)) }

  // Going away lets go of the picture, and no other reason does.
  claim if reason is :away { @holds.is_empty() } else { @holds == old @holds }

  if @upcoming().pause_for(reason) is some(pause) { @queued = pause }

  // The page never hears of what's let go in another window.
  if reason is :away { @holds.clear() }
}

// Takes the picture's new width.
pub fn Session.resize(edit self, width: Size) {
  claim @widths.now == width
  spec is_near = old @widths.most * 95 <= width * 100 <= old @widths.least * 105
  claim @queued == match (old @queued, @screen) {
    (none, :staring(subject)) if not is_near => some(Screen.paused(subject, :resized))
    (none, :matching(trial)) if not is_near => some(Screen.paused(:trial(trial), :resized))
    else => old @queued
  }

  if not @widths.are_near(width) { @interrupt(:resized) }
  @widths.add(width)
}

// Takes word of whether the picture is on the screen. A browser wipes it when its graphics restart.
pub fn Session.note_picture(edit self, is_there: Bool) {
  claim @has_picture == is_there
  claim @queued == match (old @queued, @screen) {
    (none, :staring(subject)) if not is_there => some(Screen.paused(subject, :lost))
    (none, :matching(trial)) if not is_there => some(Screen.paused(:trial(trial), :lost))
    else => old @queued
  }

  if not is_there { @interrupt(:lost) }
  @has_picture = is_there
}

// The match to store. There's none once another screen has been asked for, so it's stored once.
pub fn Session.finished_match(self) -> Match? {
  claim match @screen {
    :reviewing(trial, fade_ms) if @queued is none and @age_ms >= 500 => result == Match {
      stared_at: trial.patch.color,
      ghost: @swatch.aim.on_field(),
      fade_ms,
      is_vouched: false,
      is_check: trial.check is not none,
    }
    else => result is none
  }

  :reviewing(trial, fade_ms) = @screen else return none
  if not @is_listening() { return none }
  Match {
    stared_at: trial.patch.color,
    ghost: @swatch.chosen(),
    fade_ms,
    is_check: trial.check is not none,
  }
}

// The claims' account of a ghost whose frames come after these gaps.
fn ghost_after(trial: Trial, gaps: [Size], saved: [Match]) -> Session {
  claim keeps_time(result, gaps.sum())

  var session = Session { screen: :matching(trial) }
  for at, gap_ms in gaps {
    invariant keeps_time(session, gaps[..at].sum())

    session.advance(gap_ms, saved)
  }

  session
}

spec fn keeps_time(session: Session, clock_ms: Int) -> Bool {
  session.queued is none | some(:paused(_, _)) and match session.screen {
    :matching(_) => session.age_ms == min(clock_ms - session.behind_ms, 60_000)
    else => session.screen is :paused(_, _)
  }
}

spec fn marked(before: Session, since_frame_ms: Size) -> Session {
  var session = copy before
  session.mark_fade(since_frame_ms)
  session
}

// However the frames come, a fade is recorded within a second of the clock's time, up to a minute.
pub proof fn fades_are_timed(trial: Trial, gaps: [Size], since_frame_ms: Size, saved: [Match]) {
  lasted_ms = min(gaps.sum() + since_frame_ms, 60_000)
  claim if marked(ghost_after(trial, gaps, saved), since_frame_ms).queued
      is some(:reviewing(_, fade_ms)) {
    lasted_ms - 1000 <= fade_ms <= lasted_ms
  }
}
