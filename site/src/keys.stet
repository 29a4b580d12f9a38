// What the keys do on the stage.
import ./sitting

// How far the swatch's tint moves for an arrow.
const key_step = 8.0

pub fn press(event: KeyEvent) {
  if event.ctrl or event.alt or event.meta { return }
  match event.key {
    "ArrowLeft" => sitting.nudge_swatch(-key_step, 0.0)
    "ArrowRight" => sitting.nudge_swatch(key_step, 0.0)
    "ArrowUp" => sitting.nudge_swatch(0.0, key_step)
    "ArrowDown" => {
      sitting.nudge_swatch(0.0, -key_step)

      // A key that repeats may have been down since the stare.
      if not event.repeat { sitting.hold(:arrow) }
    }
    "Escape" => sitting.leave()

    // A button that has the focus takes Space for itself.
    " " if event.target_is_self => if not event.repeat { sitting.proceed() }
    else => return
  }

  event.prevent_default()
}

// Unlike a press, this counts whatever other keys are down.
pub fn release(event: KeyEvent) {
  if event.key == "ArrowDown" { sitting.let_go(:arrow) }
}
