// The proof that a fade is timed rightly. The page runs none of this.
part of session

// However the frames come, a fade is recorded within a second of the clock's time, up to a minute.
pub proof fn fades_are_timed(trial: Trial, gaps: [Size], since_frame_ms: Size, saved: [Match]) {
  lasted_ms = min(gaps.sum() + since_frame_ms, 60_000)
  claim if marked(ghost_after(trial, gaps, saved), since_frame_ms).queued
      is some(:reviewing(_, fade_ms)) {
    lasted_ms - 1000 <= fade_ms <= lasted_ms
  }
}

// The claims' account of a ghost whose frames come after these gaps.
fn ghost_after(trial: Trial, gaps: [Size], saved: [Match]) -> Session {
  claim keeps_time(result, gaps.sum())

  var session = Session { screen: :matching(trial) }
  for at, gap_ms in gaps {
    invariant keeps_time(session, gaps[..at].sum())

    session.advance(gap_ms, saved)
  }

  session
}

spec fn keeps_time(session: Session, clock_ms: Int) -> Bool {
  session.queued is none | some(:paused(_, _)) and match session.screen {
    :matching(_) => session.age_ms == min(clock_ms - session.behind_ms, 60_000)
    else => session.screen is :paused(_, _)
  }
}

spec fn marked(before: Session, since_frame_ms: Size) -> Session {
  var session = copy before
  session.mark_fade(since_frame_ms)
  session
}
