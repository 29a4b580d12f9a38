// What the page adds to the browser's handling of a press.
import browser
import ./sitting

// A finger that came down on a button, and hasn't left it.
data Tap { button: HTMLElement, is_alone: Bool = true }

var taps = Map<Int, Tap>()

// What the latest press came down on, if that was a finger's on the stage.
var touched: Element? = none

// A browser clicks only for a finger that's alone on the screen, so this clicks for the others. It
// goes by touch events, since pointer events stop once any finger has slid over the words.
pub fn answer_every_finger(stage: HTMLElement) {
  stage.on_touchstart(event => land(event), passive: true)
  stage.on_touchmove(event => forget_strays(event), passive: true)
  stage.on_touchend(event => lift(event))

  // A pinch or a pan carries a button along under its finger, and that isn't a tap.
  viewport = window.visual_viewport else return
  viewport.on_resize(_ => @taps.clear())
  viewport.on_scroll(_ => @taps.clear())
}

fn land(event: TouchEvent) {
  for finger in event.changed_touches {
    _ = @taps.swap_remove(finger.identifier)
    button = finger.target.as<Element>()?.closest("button") else continue
    @taps[finger.identifier] = Tap { button }
  }

  if event.touches.size > 1 {
    for _, edit tap in @taps { tap.is_alone = false }
  }
}

fn forget_strays(event: TouchEvent) {
  for finger in event.changed_touches {
    box = @taps.get(finger.identifier)?.button.get_bounding_client_rect() else continue
    is_on_it = box.left <= finger.client_x < box.right and box.top <= finger.client_y < box.bottom
    if not is_on_it { _ = @taps.swap_remove(finger.identifier) }
  }
}

fn lift(event: TouchEvent) {
  forget_strays(event)
  for finger in event.changed_touches {
    tap = @taps.swap_remove(finger.identifier) else continue
    if tap.is_alone { continue }

    // A browser that would have clicked after all mustn't make it twice.
    if event.cancelable { event.prevent_default() }
    click(tap.button)
  }
}

action click(button: HTMLElement) {
  overlap if running

  await button.click()
}

// A lone finger clicks whatever is under it when it lifts, even if what it came down on has gone.
task ignore_leftover_finger {
  window.on_pointerdown(event => {
    is_on_stage = event.pointer_type == "touch" and is_within(event, ".stage")
    @touched = if is_on_stage { event.target?.as<Element>() } else { none }
  })

  window.on_mousedown(event => if is_leftover() { refuse(event) }, capture: true)
  window.on_click(
    event => if is_leftover() and event.pointer_type == "touch" { refuse(event) },
    capture: true,
  )

  await until false
}

fn is_leftover() -> Bool { @touched is some(touched) and not touched.is_connected }

fn refuse(event: Event) {
  event.prevent_default()
  event.stop_propagation()
}

// A browser gives the focus, and so Space, to whatever is pressed, even if the page ignores that
// press. Here the focus stays where it was, unless a drag or an answer gives it to the stage.
pub fn guard_focus(stage: HTMLElement) {
  stage.on_mousedown(event => {
    event.prevent_default()
    is_drag = event.button == 0 and is_within(event, ".field, .pad")
    if is_drag or not stage.contains(document.active_element) { give_focus(stage) }
  })

  stage.on_click(event => {
    if is_within(event, "footer button") and sitting.is_moving_on { give_focus(stage) }
  })

  // A long press takes the focus with no event that could be refused.
  stage.on_focusin(event => {
    if is_within(event, "button:active") {
      give_focus(event.related_target?.as<HTMLElement>() else stage)
    }
  })
}

// On any screen, Stet ignores the rest of a double click that has brought another button under it.
task guard_focus_from_repeats {
  window.on_mousedown(event => {
    if event.detail > 1 and is_within(event, "button") { event.prevent_default() }
  })

  await until false
}

// Scrolling would move the dot of a stage that's zoomed.
fn give_focus(element: HTMLElement) { element.focus(prevent_scroll: true) }

fn is_within(event: Event, selector: Literal) -> Bool {
  event.target?.as<Element>()?.closest(selector) is not none
}
