// How time passes, and screens follow one another.
part of session

const most_behind_ms = 1000

// Lets a frame's time pass. This is the only place where the screen changes, or takes up the
// matches that are now saved.
pub fn Session.advance(edit self, gap_ms: Size, saved: [Match]) {
  // The age never runs ahead of the time that has really passed.
  claim @age_ms <= old @age_ms + gap_ms

  // A shape's stare or its ghost is called off once it's over a second behind.
  spec behind_ms = old @behind_ms + max(0, gap_ms - 255)
  spec queued = match (old @queued, old @screen) {
    (none, :staring(:trial(trial)) | :matching(trial)) if behind_ms > 1000 =>
      some(Screen.paused(:trial(trial), :stalled))
    else => old @queued
  }

  // Nobody is kept waiting once the screen has been steady.
  claim if old @age_ms >= 500 and queued is some(next) { step_of(self) == put_up(next, saved) }

  // A step that's left alone ends on time, and a steady picture catches up with the saved matches.
  // A steady landscape that has turned gray follows the hand. Until then a screen ages, and a
  // request waits its turn.
  spec is_held = not (old @holds).is_empty()
  spec age_ms = min(old @age_ms + min(gap_ms, 255), 60_000)
  spec waited = Step { ..step_of(old self), age_ms, behind_ms, queued }
  claim if old @age_ms < 500 { step_of(self) == waited }
  claim if queued is none {
    step_of(self) == match old @screen {
      :resting(subject) if old @age_ms >= 8000 =>
        put_up(if old @has_picture { :staring(subject) } else { :paused(subject, :lost) }, saved)
      :staring(:trial(trial)) if old @age_ms >= 15_000 => put_up(:matching(trial), saved)
      :staring(:landscape(scene)) if old @age_ms >= 20_000 =>
        put_up(:blooming(scene), old @painted_for)
      :blooming(scene) if old @age_ms >= 500 and is_held =>
        put_up(:topping_up(scene), old @painted_for)
      :topping_up(scene) if old @age_ms >= 500 and not is_held =>
        put_up(:blooming(scene), old @painted_for)
      :welcome | :studio(_, _, _) if old @age_ms >= 500 and old @painted_for != saved =>
        put_up(old @screen, saved)
      else => waited
    }
  }

  // A longer gap means that the page wasn't being shown, so most of it doesn't count.
  ms = u8(min(gap_ms, 255))
  if @is_late_with(gap_ms - ms) { @interrupt(:stalled) }
  if @due(saved) is some(next) {
    @change_to(next, saved)
  } else {
    @age_ms = min(@age_ms + ms, eyes.longest_fade_ms)
    @behind_ms += gap_ms - ms
  }

  @swatch.glide(ms)
}

fn Session.is_late_with(self, uncounted_ms: Int) -> Bool {
  @behind_ms + uncounted_ms > most_behind_ms
}

fn Session.due(self, saved: [Match]) -> Screen? {
  if @age_ms < steady_ms { return none }
  if @queued is some(next) { return next }
  if @needs_repaint(saved) { return @screen }
  match @screen {
    :blooming(scene) if not @holds.is_empty() => :topping_up(scene)
    :topping_up(scene) if @holds.is_empty() => :blooming(scene)
    else => if @age_ms < (try @screen.duration_ms()) { none } else { @next_step() }
  }
}

// A step that couldn't go on without its picture doesn't begin without it either.
fn Session.next_step(self) -> Screen? {
  next = try @screen.successor()
  if @has_picture { next } else { next.pause_for(:lost) else next }
}

// Whether the screen should be put up again, for matches that have changed. A step of a trial or a
// viewing is left as it is.
pub fn Session.needs_repaint(self, saved: [Match]) -> Bool {
  @screen.subject() is none and @painted_for != saved
}

// Puts up the screen that's due, and drops whatever shouldn't carry over to it.
fn Session.change_to(edit self, next: Screen, saved: [Match]) {
  proved require @due(saved) == next

  if next is :resting(_) { @swatch = Swatch() }
  if next is :staring(_) { @widths.forget_earlier() }
  if not next.can_be_held() {
    @painted_for = saved
    @holds.clear()
  }

  (@screen, @age_ms, @behind_ms, @queued) = (next, 0, 0, none)
}

// The part of a session that says what's shown, and when.
spec data Step {
  screen: Screen,
  painted_for: [Match],
  age_ms: Int,
  behind_ms: Int,
  queued: Screen?,
}

spec fn step_of(session: Session) -> Step {
  Step {
    screen: session.screen,
    painted_for: session.painted_for,
    age_ms: session.age_ms,
    behind_ms: session.behind_ms,
    queued: session.queued,
  }
}

spec fn put_up(screen: Screen, saved: [Match]) -> Step {
  Step { screen, painted_for: saved, age_ms: 0, behind_ms: 0, queued: none }
}
