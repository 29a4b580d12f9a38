// Says which of a pointer's moves are part of a drag.
import browser
import ./paths { Point }

// The drags that began on one control. It's the window that hears of their ends, wherever they are.
pub helper drags() {
  var held = Map<Int, Point>()

  task notice_releases {
    window.on_pointerup(event => end(event.pointer_id))
    window.on_pointercancel(event => end(event.pointer_id))
    window.on_pointermove(event => if event.buttons == 0 { end(event.pointer_id) })
    await until false
  }

  // The page never hears of what's let go in another tab or window. A resize slides the control
  // under a pointer that's held, and that isn't a drag.
  task end_all {
    loop {
      await Window.wait_for(["blur", "visibilitychange", "resize"])
      @held.clear()
    }
  }

  fn end(id: Int) { _ = @held.swap_remove(id) }

  // Returns whether this press begins a drag.
  pub fn begin(press: PointerEvent) -> Bool {
    if press.button != 0 { return false }
    @held[press.id] = (press.x, press.y)
    true
  }

  // Where the pointer came from, if this move is part of a drag.
  pub fn follow(move: PointerEvent) -> Point? {
    from = copy try @held.get(move.id)
    @held[move.id] = (move.x, move.y)
    if is_main_button_down(move) { from } else { none }
  }
}

// A finger or a pen that's touching counts as the main button.
pub fn is_main_button_down(event: PointerEvent) -> Bool {
  browser.event_of(event.handle)?.as<MouseEvent>() is some(mouse) and (mouse.buttons & 1) != 0
}
