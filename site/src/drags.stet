// How a pointer drags the swatch, on a trial's field or on the pad.
import browser
import ./field { Field }
import ./main_button
import ./paths { Point }
import ./sitting

// How far the swatch's tint moves for a drag of one pixel.
const drag_step = 0.6

// The field works like a trackpad, so the swatch can be adjusted without a glance at the pad. Each
// move only adds to the swatch, so it can't undo what a key or another finger has done.
pub view DragField() {
  live dragging = drags()

  <Field
    on.pointerdown={_ = @dragging.begin(event)}
    on.pointermove={if @dragging.follow(event) is some(from) { drag_swatch(from, event) }}
  />
}

fn drag_swatch(from: Point, to: PointerEvent) {
  sitting.nudge_swatch((to.x - from.0) * drag_step, (from.1 - to.y) * drag_step)
}

// The drags that began on one control.
pub helper drags() {
  var held = Map<Int, Point>()

  // A release that was never heard of shows only in the next move, which may be off the control.
  task notice_releases {
    window.on_pointerup(event => end(event.pointer_id))
    window.on_pointercancel(event => end(event.pointer_id))
    window.on_pointermove(event => if event.buttons == 0 { end(event.pointer_id) })
    await until false
  }

  // A resize slides the control under a pointer that's held, and that isn't a drag.
  task notice_resizes {
    loop {
      await Window.wait_for(["resize"])
      @held.clear()
    }
  }

  // The page never hears of what's let go in another tab or window.
  task end_on_going_away {
    restart on sitting.absences

    @held.clear()
  }

  fn end(id: Int) { _ = @held.swap_remove(id) }

  // Returns whether this press begins a drag.
  pub fn begin(press: PointerEvent) -> Bool {
    if press.button != 0 { return false }
    @held[press.id] = (press.x, press.y)
    true
  }

  // Where the pointer came from, if this move is part of a drag.
  pub fn follow(move: PointerEvent) -> Point? {
    from = copy try @held.get(move.id)
    @held[move.id] = (move.x, move.y)
    if main_button.is_down(move) { from } else { none }
  }
}
