// A browser clicks only for a finger that's alone on the screen, so this clicks for the others.
// A click could follow a link, which is why package.stet lets this file use Navigation.
import browser

// The fingers that came down on a button, and haven't left it.
var tapping = Set<Int>()

// Whether the latest finger came down alone, and so has been alone ever since.
var is_alone = true

// This goes by touch events, since pointer events stop once any finger has slid over the words.
pub fn answer_every_finger(stage: HTMLElement) {
  stage.on_touchstart(event => land(event), passive: true)
  stage.on_touchmove(event => forget_strays(event), passive: true)
  stage.on_touchend(event => lift(event))

  // A pinch or a pan carries a button along under its finger, and that isn't a tap.
  viewport = window.visual_viewport else return
  viewport.on_resize(_ => @tapping.clear())
  viewport.on_scroll(_ => @tapping.clear())
}

fn land(event: TouchEvent) {
  @is_alone = event.touches.size <= 1
  for finger in event.changed_touches {
    _ = @tapping.swap_remove(finger.identifier)
    if button_of(finger) is not none { _ = @tapping.add(finger.identifier) }
  }
}

fn forget_strays(event: TouchEvent) {
  for finger in event.changed_touches {
    box = button_of(finger)?.get_bounding_client_rect() else continue
    is_on_it = box.left <= finger.client_x < box.right and box.top <= finger.client_y < box.bottom
    if not is_on_it { _ = @tapping.swap_remove(finger.identifier) }
  }
}

fn lift(event: TouchEvent) {
  forget_strays(event)
  for finger in event.changed_touches {
    is_tap = @tapping.swap_remove(finger.identifier)
    if @is_alone or not is_tap { continue }

    // A browser that would have clicked after all mustn't make it twice.
    if event.cancelable { event.prevent_default() }
    click(button_of(finger) else continue)
  }
}

// A touch's target stays what it came down on, wherever it moves.
fn button_of(finger: Touch) -> HTMLElement? { finger.target.as<Element>()?.closest("button") }

action click(button: HTMLElement) {
  overlap if running

  await button.click()
}
