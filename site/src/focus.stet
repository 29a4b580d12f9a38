// A browser gives the focus, and so Space, to whatever is pressed, even if the page ignores that
// press. Here the focus stays where it was, unless a drag or an answer gives it to the stage.
import browser
import ./sitting

var stage: HTMLElement? = none

pub fn guard_stage(element: HTMLElement) {
  @stage = element
  element.on_mousedown(event => {
    event.prevent_default()
    if not element.contains(document.active_element) { give_to(element) }
  })

  // A long press takes the focus with no event that could be refused.
  element.on_focusin(event => {
    if is_within(event, "button:active") {
      give_to(event.related_target?.as<HTMLElement>() else element)
    }
  })
}

// The stage takes the focus when the main button goes down on this control.
pub fn return_on_drag(control: HTMLElement) {
  control.on_mousedown(event => if event.button == 0 { give_to(@stage else return) })
}

// The stage takes the focus when one of these buttons answers a click.
pub fn return_on_answer(buttons: HTMLElement) {
  buttons.on_click(event => {
    if is_within(event, "button") and sitting.is_moving_on { give_to(@stage else return) }
  })
}

// On any screen, Stet ignores the rest of a double click that has brought another button under it.
pub fn guard_from_double_clicks() {
  window.on_mousedown(event => {
    if event.detail > 1 and is_within(event, "button") { event.prevent_default() }
  })
}

// Scrolling would move the dot of a stage that's zoomed.
fn give_to(element: HTMLElement) { element.focus(prevent_scroll: true) }

fn is_within(event: Event, selector: Literal) -> Bool {
  event.target?.as<Element>()?.closest(selector) is not none
}
