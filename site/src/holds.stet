// How a pointer holds a landscape. The down arrow does too, in `keys`. It's the session that keeps
// the holds, and lets them all go when the viewer goes away.
//
// A hold differs from a drag in three ways:
// - It outlasts a resize. That's meant, since it doesn't go by where the pointer is.
// - It can begin while another button is down. That's meant too.
// - If its release is never heard of, it lasts until the field hears another. No rule needs that.
import ./field { Field }
import ./main_button
import ./sitting

pub view HoldField() {
  <Field
    on.pointerdown={if event.button == 0 { take_hold(event) }}
    on.pointermove={match main_button.change_in(event) {
      some(:pressed) => take_hold(event)
      some(:released) => let_go(event)
      none => {}
    }}
    on.pointerup={let_go(event)}
    on.pointercancel={let_go(event)}
    on.contextmenu={if sitting.screen.shows_landscape() { event.prevent_default() }}
  />
}

fn take_hold(event: PointerEvent) {
  if field.is_on_picture(event) { sitting.hold(:pointer(event.id)) }
}

fn let_go(event: PointerEvent) { sitting.let_go(:pointer(event.id)) }
