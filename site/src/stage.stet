// The gray screen on which all the staring is done. Its dot stays in one place throughout.
import browser
import icons { Icon }
import notices { Notices }
import ./color
import ./drags { DragField }
import ./focus
import ./guidance { Guidance }
import ./holds { HoldField }
import ./keys
import ./leftovers
import ./notebook
import ./sitting
import ./taps
import ./trials

pub view Stage() {
  <main
    class="stage light"
    class.viewing={sitting.screen.is_viewing()}
    style.background-color={color.neutral.to_color()}
    tabindex="-1"
    autofocus
    on.mount={
      taps.answer_every_finger(element)
      leftovers.note_fingers(element)
      focus.guard_stage(element)
    }
    on.keydown={keys.press(event)}
    on.keyup={keys.release(event)}
  >
    <header>
      <p class="progress">{progress()}</p>
      <NoticeBoard/>
      <button class="ghost" aria-keyshortcuts="Escape" on.click={sitting.leave()}>"Stop"</button>
    </header>
    if sitting.screen.is_viewing() { <HoldField/> } else { <DragField/> }
    <Guidance/>
  </main>
}

// Stet would otherwise lay its notices over the foot of the window, where the buttons are.
view NoticeBoard() {
  <div class="notices">
    for is_status in [false, true] {
      <Notices status={is_status}>
        view show(notice) {
          <div class="notice">
            <p>{notice.text}</p>
            <notices.Button
              notice={notice}
              choice={:dismiss}
              class="ghost icon"
              aria-label="Dismiss"
            >
              <Icon name={icons.x}/>
            </notices.Button>
          </div>
        }
      </Notices>
    }
  </div>
}

fn progress() -> Text {
  match sitting.screen.subject() {
    some(:landscape(shown)) => shown.place.title
    some(:trial(trial)) if trial.check is some(check) =>
      "Check {check.number} of {check.number + check.later.size}"
    else => "Ghost {trials.made_this_round(notebook.matches) + 1} of {trials.round_size}"
  }
}
