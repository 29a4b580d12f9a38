// The gray screen on which all the staring is done. Its dot stays in one place throughout.
import browser
import icons { Icon }
import notices { Notices }
import page
import ./canvas { Canvas }
import ./color
import ./drags { drags, is_main_button_down }
import ./guidance { Guidance }
import ./notebook
import ./paths { Point }
import ./presses
import ./screens { Screen }
import ./sitting
import ./stage_art
import ./trials

// How far the swatch's tint moves for an arrow key, and for a drag of one pixel.
const key_step = 8.0
const drag_step = 0.6

pub view Stage() {
  <main
    class="stage light"
    class.viewing={sitting.screen.subject() is some(:landscape(_))}
    style.background-color={color.neutral.to_color()}
    tabindex="-1"
    autofocus
    on.mount={
      presses.answer_every_finger(element)
      presses.guard_focus(element)
    }
    on.keydown={press(event)}
    on.keyup={if event.key == "ArrowDown" { sitting.let_go(:arrow) }}
  >
    <header>
      <p class="progress">{progress()}</p>
      <NoticeBoard/>
      <button class="ghost" aria-keyshortcuts="Escape" on.click={sitting.leave()}>"Stop"</button>
    </header>
    <Field/>
    <Guidance/>
  </main>
}

// Stet would otherwise lay its notices over the foot of the window, where the buttons are.
view NoticeBoard() {
  <div class="notices">
    for is_status in [false, true] {
      <Notices status={is_status}>
        view show(notice) {
          <div class="notice">
            <p>{notice.text}</p>
            <notices.Button
              notice={notice}
              choice={:dismiss}
              class="ghost icon"
              aria-label="Dismiss"
            >
              <Icon name={icons.x}/>
            </notices.Button>
          </div>
        }
      </Notices>
    }
  </div>
}

fn press(event: KeyEvent) {
  if event.ctrl or event.alt or event.meta { return }
  match event.key {
    "ArrowLeft" => sitting.nudge_swatch(-key_step, 0.0)
    "ArrowRight" => sitting.nudge_swatch(key_step, 0.0)
    "ArrowUp" => sitting.nudge_swatch(0.0, key_step)
    "ArrowDown" => {
      sitting.nudge_swatch(0.0, -key_step)

      // A key that repeats may have been down since the stare.
      if not event.repeat { sitting.hold(:arrow) }
    }
    "Escape" => sitting.leave()

    // A button that has the focus takes Space for itself.
    " " if event.target_is_self => if not event.repeat { sitting.proceed() }
    else => return
  }

  event.prevent_default()
}

fn progress() -> Text {
  match sitting.screen.subject() {
    some(:landscape(shown)) => shown.place.title
    some(:trial(trial)) if trial.check is some(check) =>
      "Check {check.number} of {check.number + check.later.size}"
    else => "Ghost {trials.made_this_round(notebook.matches) + 1} of {trials.round_size}"
  }
}

// The field works like a trackpad, so the swatch can be adjusted without a glance at the pad. Each
// move only adds to the swatch, so it can't undo what a key or another finger has done.
view Field() {
  live dragging = drags()
  live drawing = stage_art.draw(sitting.screen, sitting.swatch_color, sitting.painted_for)

  <div
    class="field"
    class.adjusting={sitting.is_adjusting}
    on.pointerdown={if @dragging.begin(event) { hold_picture(event) }}
    on.pointermove={
      if @dragging.follow(event) is some(from) { drag_swatch(from, event) }
      if event.button == 0 and not event.touch { follow_main_button(event) }
    }
    on.pointerup={sitting.let_go(:pointer(event.id))}
    on.pointercancel={sitting.let_go(:pointer(event.id))}
    on.contextmenu={if sitting.screen.shows_landscape() { event.prevent_default() }}
  >
    <Canvas
      drawing={@drawing}
      aria-label={description_of(sitting.screen)}
      on.measure={sitting.resize_picture(value)}
      on.show={sitting.note_picture(value)}
    />
    <Dot/>
  </div>
}

fn drag_swatch(from: Point, to: PointerEvent) {
  sitting.nudge_swatch((to.x - from.0) * drag_step, (from.1 - to.y) * drag_step)
}

// The field is larger than its picture.
fn hold_picture(event: PointerEvent) {
  box = page.rect(".field canvas") else return
  (x, y) = (event.client_x - box.x, event.client_y - box.y)
  if 0.0 <= x < box.width and 0.0 <= y < box.height { sitting.hold(:pointer(event.id)) }
}

// While another button is down, the main one's press or release comes as a move.
fn follow_main_button(event: PointerEvent) {
  if not is_main_button_down(event) { return sitting.let_go(:pointer(event.id)) }
  hold_picture(event)

  // The other button may have gone down outside the field, which then wouldn't follow the mouse.
  under = browser.event_of(event.handle)?.target?.as<Element>() else return
  under.set_pointer_capture(event.id)
}

fn description_of(screen: Screen) -> Text {
  match screen {
    :staring(:trial(trial)) => "{trial.patch.name} {trial.patch.shape.name}"
    :matching(trial) | :reviewing(trial, _) =>
      "An empty {trial.patch.shape.name}, beside your swatch"
    :staring(:landscape(shown)) | :topping_up(shown) => "{shown.place.title}, painted"
    :blooming(shown) => "{shown.place.title}, gray"
    else => "Plain gray"
  }
}

// The ring round the dot shows the time that's left, so that nobody has to look away to find out.
view Dot() {
  <svg class="dot" viewBox="-20 -20 40 40" aria-hidden="true">
    if sitting.screen.duration_ms() is some(duration_ms) {
      left = max(0.0, 1.0 - F64(sitting.age_ms) / F64(duration_ms))
      <circle class="ring" r="15" pathLength="1" stroke-dasharray="{left} 1"/>
    }
    <circle class="center" r="5"/>
  </svg>
}
