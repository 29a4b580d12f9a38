// How a ghost is matched, timed and kept.
part of session

pub fn Session.aim_swatch(edit self, a: F64, b: F64) {
  if @screen.has_swatch() { @swatch.aim_at(a, b) }
}

pub fn Session.nudge_swatch(edit self, a: F64, b: F64) {
  if @screen.has_swatch() { @swatch.nudge(a, b) }
}

// A press can come at the end of a stall, before any frame has told of it.
pub fn Session.mark_fade(edit self, since_frame_ms: Size) {
  claim @queued == match (old @queued, @screen) {
    (none, :matching(trial)) if @age_ms >= 500 => if @behind_ms + since_frame_ms > 1000 {
      some(Screen.paused(:trial(trial), :stalled))
    } else {
      some(Screen.reviewing(trial, @age_ms))
    }
    else => old @queued
  }

  if @is_listening() and @screen is :matching(trial) {
    if @is_late_with(since_frame_ms) {
      @interrupt(:stalled)
    } else {
      @queued = :reviewing(trial, @age_ms)
    }
  }
}

// The match to store. There's none once another screen has been asked for, so it's stored once.
pub fn Session.finished_match(self) -> Match? {
  claim match @screen {
    :reviewing(trial, fade_ms) if @queued is none and @age_ms >= 500 => result == Match {
      stared_at: trial.patch.color,
      ghost: @swatch.aim.on_field(),
      fade_ms,
      is_vouched: false,
      is_check: trial.check is not none,
    }
    else => result is none
  }

  :reviewing(trial, fade_ms) = @screen else return none
  if not @is_listening() { return none }
  Match {
    stared_at: trial.patch.color,
    ghost: @swatch.chosen(),
    fade_ms,
    is_check: trial.check is not none,
  }
}
