// How word of a spoiled step becomes a pause. `Screen.pause_for` says which steps are spoiled.
part of session

// Pauses a step that this spoils. That includes a rest that's about to begin, since a window that
// has been left still gets frames.
pub fn Session.interrupt(edit self, reason: Reason) {
  claim @queued == match (old @queued, @screen, reason) {
    (none, :resting(subject), :away) | (none, :staring(subject), :away | :resized | :lost) =>
      some(Screen.paused(subject, reason))
    (some(:resting(subject)), _, :away) => some(Screen.paused(subject, reason))
    (none, :staring(:trial(trial)) | :matching(trial), _) =>
      some(Screen.paused(:trial(trial), reason))
    else => old @queued
  }

  // No rest or stare begins or goes on while nobody's there, and no ghost can still be marked.
  claim if reason is :away and @screen is :resting(_) | :staring(_) { is_called_off(self) }
  claim if reason is :away { @queued is not some(:resting(_)) }
  claim if @screen is :matching(_) { is_called_off(self) or old @queued is some(:reviewing(_, _)) }

  // Going away lets go of the picture, and no other reason does.
  claim if reason is :away { @holds.is_empty() } else { @holds == old @holds }

  if @upcoming().pause_for(reason) is some(pause) { @queued = pause }

  // The page never hears of what's let go in another window.
  if reason is :away { @holds.clear() }
}

// Takes the picture's new width.
pub fn Session.resize(edit self, width: Size) {
  claim @widths.now == width
  spec is_near = old @widths.most * 95 <= width * 100 <= old @widths.least * 105
  claim @queued == match (old @queued, @screen) {
    (none, :staring(subject)) if not is_near => some(Screen.paused(subject, :resized))
    (none, :matching(trial)) if not is_near => some(Screen.paused(:trial(trial), :resized))
    else => old @queued
  }

  if not @widths.are_near(width) { @interrupt(:resized) }
  @widths.add(width)
}

// Takes word of whether the picture is on the screen. A browser wipes it when its graphics restart.
pub fn Session.note_picture(edit self, is_there: Bool) {
  claim @has_picture == is_there
  claim @queued == match (old @queued, @screen) {
    (none, :staring(subject)) if not is_there => some(Screen.paused(subject, :lost))
    (none, :matching(trial)) if not is_there => some(Screen.paused(:trial(trial), :lost))
    else => old @queued
  }

  if not is_there { @interrupt(:lost) }
  @has_picture = is_there
}
