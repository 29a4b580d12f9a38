// The gray screen on which all the staring is done. Its dot stays in one place throughout.
import ./canvas { Canvas }
import ./color { Tint }
import ./guidance { Guidance }
import ./notebook
import ./session { Screen }
import ./sitting
import ./stage_art
import ./trials

// How far the swatch's tint moves for an arrow key, and for a drag of one pixel.
const key_step = 8
const drag_step = 0.6

pub view Stage() {
  <main
    class="stage light"
    class.viewing={sitting.screen.subject() is some(:landscape(_))}
    style.background-color={color.neutral.to_color()}
    tabindex="-1"
    autofocus
    on.keydown={press(event)}
  >
    <header>
      <p>{progress()}</p>
      <button class="ghost" aria-keyshortcuts="Escape" on.click={sitting.leave()}>"Stop"</button>
    </header>
    <Field/>
    <Guidance/>
  </main>
}

fn press(event: KeyEvent) {
  if event.ctrl or event.alt or event.meta { return }
  match event.key {
    "ArrowLeft" => sitting.nudge_swatch(-key_step, 0)
    "ArrowRight" => sitting.nudge_swatch(key_step, 0)
    "ArrowUp" => sitting.nudge_swatch(0, key_step)
    "ArrowDown" => sitting.nudge_swatch(0, -key_step)
    "Escape" => sitting.leave()

    // A button that has the focus takes Space for itself.
    " " if event.target_is_self => if not event.repeat { sitting.proceed() }
    else => return
  }

  event.prevent_default()
}

fn progress() -> Text {
  if sitting.screen.subject() is some(:landscape(shown)) { return shown.place.title }
  "Ghost {trials.made_this_round(notebook.matches) + 1} of {trials.round_size}"
}

// Where a drag began, and what the swatch was then.
data Grip { pointer: Int, x: F64, y: F64, aim: Tint }

// The field works like a trackpad, so the swatch can be adjusted without a glance at the pad.
view Field() {
  var grip: Grip? = none
  live drawing = stage_art.draw(sitting.screen, sitting.swatch_color, sitting.painted_for)

  // A pointer that has been held still since the last trial starts from the new swatch.
  task renew_grip {
    restart on sitting.is_adjusting

    if edit @grip is some(held) { held.aim = sitting.swatch_aim }
  }

  fn drag(event: PointerEvent) {
    held = @grip else return
    if event.id != held.pointer { return }
    sitting.aim_swatch(
      F64(held.aim.a) + (event.x - held.x) * drag_step,
      F64(held.aim.b) - (event.y - held.y) * drag_step,
    )
  }

  // A drag that's begun during the stare, to be ready, counts from where the pointer is at its end.
  fn move(event: PointerEvent) {
    if sitting.is_adjusting { drag(event) } else if @grip is not none { take_hold(event) }
  }

  fn take_hold(event: PointerEvent) {
    @grip = Grip { pointer: event.id, x: event.x, y: event.y, aim: sitting.swatch_aim }
  }

  <div
    class="field"
    class.adjusting={sitting.is_adjusting}
    on.pointerdown={if event.button == 0 { take_hold(event) }}
    on.pointermove={move(event)}
    on.pointerup={@grip = none}
    on.pointercancel={@grip = none}
  >
    <Canvas drawing={@drawing} aria-label={description_of(sitting.screen)}/>
    <Dot/>
  </div>
}

fn description_of(screen: Screen) -> Text {
  match screen {
    :staring(:patch(patch)) => "{patch.name} {patch.shape.name}"
    :matching(patch) | :reviewing(patch, _) => "An empty {patch.shape.name}, beside your swatch"
    :staring(:landscape(shown)) => "{shown.place.title}, painted"
    :blooming(shown) => "{shown.place.title}, gray"
    else => "Plain gray"
  }
}

// The ring round the dot shows the time that's left, so that nobody has to look away to find out.
view Dot() {
  <svg class="dot" viewBox="-20 -20 40 40" aria-hidden="true">
    if sitting.screen.duration_ms() is some(duration_ms) {
      left = max(0.0, 1.0 - F64(sitting.age_ms) / F64(duration_ms))
      <circle class="ring" r="15" pathLength="1" stroke-dasharray="{left} 1"/>
    }
    <circle class="center" r="5"/>
  </svg>
}
