// A lone finger clicks whatever is under it when it lifts, even if what it came down on has gone.
// This refuses that click, for a finger that came down on the stage.
import browser

// What the latest press came down on, if that was a finger's on the stage.
var touched: Element? = none

pub fn note_fingers(stage: HTMLElement) {
  stage.on_pointerdown(event => {
    if event.pointer_type == "touch" { @touched = event.target?.as<Element>() }
  })
}

// This is for the whole page, since the stage may have gone by the time that the finger lifts.
pub fn refuse_clicks() {
  window.on_pointerdown(_ => @touched = none, capture: true)
  window.on_mousedown(event => if is_leftover() { refuse(event) }, capture: true)
  window.on_click(
    event => if is_leftover() and event.pointer_type == "touch" { refuse(event) },
    capture: true,
  )
}

fn is_leftover() -> Bool { @touched is some(touched) and not touched.is_connected }

fn refuse(event: Event) {
  event.prevent_default()
  event.stop_propagation()
}
