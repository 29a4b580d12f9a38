// The middle of the stage, with its picture and its dot. What a pointer does there is up to `drags`
// in a trial, and to `holds` in a viewing.
import browser
import page
import ./canvas { Canvas }
import ./focus
import ./main_button
import ./screens { Screen }
import ./sitting
import ./stage_art

pub view Field(...div) {
  live drawing = stage_art.draw(sitting.screen, sitting.swatch_color, sitting.painted_for)

  <div
    class="field"
    class.landscape={sitting.screen.is_viewing()}
    class.adjusting={sitting.is_adjusting}
    on.mount={focus.return_on_drag(element)}
    on.pointermove={if main_button.change_in(event) is some(:pressed) { capture(event) }}
    ...
  >
    <Canvas
      drawing={@drawing}
      aria-label={description_of(sitting.screen)}
      on.measure={sitting.resize_picture(value)}
      on.show={sitting.note_picture(value)}
    />
    <Dot/>
  </div>
}

// Another button may have gone down outside the field, which then wouldn't follow the mouse off it.
fn capture(event: PointerEvent) {
  under = browser.event_of(event.handle)?.target?.as<Element>() else return
  under.set_pointer_capture(event.id)
}

// The field is larger than its picture.
pub fn is_on_picture(event: PointerEvent) -> Bool {
  box = page.rect(".field canvas") else return false
  (x, y) = (event.client_x - box.x, event.client_y - box.y)
  0.0 <= x < box.width and 0.0 <= y < box.height
}

fn description_of(screen: Screen) -> Text {
  match screen {
    :staring(:trial(trial)) => "{trial.patch.name} {trial.patch.shape.name}"
    :matching(trial) | :reviewing(trial, _) =>
      "An empty {trial.patch.shape.name}, beside your swatch"
    :staring(:landscape(shown)) | :topping_up(shown) => "{shown.place.title}, painted"
    :blooming(shown) => "{shown.place.title}, gray"
    else => "Plain gray"
  }
}

// The ring round the dot shows the time that's left, so that nobody has to look away to find out.
view Dot() {
  <svg class="dot" viewBox="-20 -20 40 40" aria-hidden="true">
    if sitting.screen.duration_ms() is some(duration_ms) {
      left = max(0.0, 1.0 - F64(sitting.age_ms) / F64(duration_ms))
      <circle class="ring" r="15" pathLength="1" stroke-dasharray="{left} 1"/>
    }
    <circle class="center" r="5"/>
  </svg>
}
