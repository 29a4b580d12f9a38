// Decides what's on the screen, and when it may change. The page draws a session's screen, painted
// for that session's matches and with its swatch, and has no other way to change it.
import ./eyes { FadeMs, Match }
import ./screens { Reason, Screen }
import ./swatch { Swatch }
import ./trials { Trial }
import ./widths { Widths }

// The claims on Session, which are grouped by subject below, bind the methods in all of these.
part session/frames, session/pauses, session/holding, session/matching, session/fade_proof

pub const steady_ms = 500

// `painted_for` is the saved matches as they were when the screen was put up, or for a landscape
// that has turned gray, when its stare was. `age_ms` is how long the screen has been up, to a
// minute at most. That leaves out `behind_ms`, which was lost in stalls. `queued` is a screen that
// has been asked for, which comes as soon as this one has been steady for long enough.
pub type Session {
  pub readonly screen: Screen = :welcome,
  pub readonly painted_for: List<Match> = [],
  pub readonly age_ms: FadeMs = 0,
  pub readonly queued: Screen? = none,
  pub readonly swatch: Swatch = Swatch(),
  behind_ms: Int = 0,
  widths: Widths = Widths(),
  has_picture: Bool = true,
  holds: Set<Hold> = Set(),
}
  // Order. Screens come only in their turn, and no later step can be asked for but a fade's mark.
  claim every method {
    if @screen != old @screen { may_follow(old @screen, old @age_ms, @screen) }
  }
  claim if @queued is some(next) { may_follow(@screen, @age_ms, next) }
  claim if @queued is some(next) { not is_stare_or_later(next) or next is :reviewing(_, _) }

  // Time. Only its passing ages or replaces a screen, so no press can shorten a rest.
  claim every method except [advance, change_to] {
    @screen == old @screen
      and @painted_for == old @painted_for
      and @age_ms == old @age_ms
      and @behind_ms == old @behind_ms
  }
  claim @behind_ms >= 0
  // Nothing flashes, since a screen is never replaced or repainted in its first half second.
  claim every method {
    if @screen != old @screen or @painted_for != old @painted_for {
      old @age_ms >= 500 and @age_ms == 0
    }
  }

  // Paints. A picture keeps them for as long as it's stared at.
  claim every method {
    if @screen == old @screen and is_stare_or_later(@screen) { @painted_for == old @painted_for }
  }
  // What a hold brings back is what was stared at, since a viewing keeps its matches to its end.
  claim every method {
    if @screen is :blooming(_) | :topping_up(_) { @painted_for == old @painted_for }
  }

  // Holds. There are none until a landscape has turned gray, and then each begins only by a press.
  claim @screen is :blooming(_) | :topping_up(_) or @holds.is_empty()
  claim every method except [hold] {
    every way in @holds { (old @holds).has(way) }
  }
  // A hold lasts until it's let go, or the viewer goes away, or the viewing is over.
  claim every method except [let_go, interrupt] {
    if @screen is :blooming(_) | :topping_up(_) {
      every way in old @holds { @holds.has(way) }
    }
  }

  // The swatch. Only the viewer's own moves aim it, until a rest puts it back to gray.
  claim every method except [aim_swatch, nudge_swatch] {
    @screen is :resting(_) or @swatch.aim == old @swatch.aim
  }
  // No press hurries its glide.
  claim every method except [advance, change_to] { @swatch.shown == old @swatch.shown }

  // Pauses. Whatever is pressed, a step that has been called off never leads on to the next one.
  claim every method {
    if is_called_off(old self) {
      is_called_off(self) or (not is_stare_or_later(@screen) and @age_ms == 0)
    }
  }
  // A stare and its ghost go on only while all their picture's widths are within 5% of the widest.
  claim if @screen is :staring(_) | :matching(_) and @queued is none {
    @widths.least * 100 >= @widths.most * 95
  }
  claim every method {
    if old @screen is :staring(_) | :matching(_) {
      @widths.least <= old @widths.least and @widths.most >= old @widths.most
    }
  }
  // Nor do they go on without their picture, which is there only when the canvas says so.
  claim if @screen is :staring(_) | :matching(_) and @queued is none { @has_picture }
  claim every method except [note_picture] { @has_picture == old @has_picture }

// A stare, or a step that follows one. These count on what the eyes were doing just before.
spec fn is_stare_or_later(screen: Screen) -> Bool {
  screen is :staring(_) | :matching(_) | :reviewing(_, _) | :blooming(_) | :topping_up(_)
}

spec fn is_called_off(session: Session) -> Bool {
  session.queued is some(next) and not is_stare_or_later(next)
}

// A stare comes only after a whole rest, and the rest of a trial is about what was stared at.
spec fn may_follow(was: Screen, age_ms: Int, next: Screen) -> Bool {
  match next {
    :staring(subject) => was == :resting(subject) and age_ms >= 8000
    :matching(trial) => was == :staring(:trial(trial)) and age_ms >= 15_000
    :blooming(scene) =>
      (was == :staring(:landscape(scene)) and age_ms >= 20_000) or was == :topping_up(scene)
    :topping_up(scene) => was == :blooming(scene)
    :reviewing(trial, fade_ms) => was == :matching(trial) and fade_ms <= age_ms
    else => true
  }
}

pub fn Session.new(first: Screen, saved: [Match]) -> Session {
  proved require first.is_free_to_enter()
  claim not is_stare_or_later(result.screen) and result.age_ms == 0

  Session { screen: first, painted_for: saved }
}

// Asks for a screen, in place of any that was asked for before.
pub fn Session.go(edit self, next: Screen) {
  proved require next.is_free_to_enter()
  claim @queued == next

  @queued = next
}

// Whether a press counts as an answer to this screen. One that comes sooner is the second half of a
// double press, and was meant for the screen before.
pub fn Session.is_listening(self) -> Bool { @queued is none and @age_ms >= steady_ms }

// The screen that has been asked for, or else this one.
pub fn Session.upcoming(self) -> Screen { @queued else @screen }
