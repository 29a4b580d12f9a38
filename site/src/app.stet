import widgets/dialog
import ./drags
import ./eyes { Eyes }
import ./focus
import ./keys
import ./leftovers
import ./notebook
import ./pad
import ./session { Session }
import ./sitting
import ./stage { Stage }
import ./studio { Studio }
import ./verdicts
import ./welcome { Welcome }

// Whichever handler does it, a match is stored only as a finished trial gave it.
claim before notebook.add(made) {
  any Session.finished_match returned finished { finished == made }
}

// Undo puts back only a match that it took out, and they're all forgotten only after a yes.
claim before notebook.restore(removal) {
  any notebook.remove returned removed { removed == removal }
}

claim before notebook.clear() { dialog.confirm returned true }

claim never uses Storage.set except [
  notebook.add,
  notebook.remove,
  notebook.restore,
  notebook.set_vouched,
  notebook.clear,
]

// No screen learns from the matches without leaving out the doubtful ones.
claim never uses Eyes.new except [verdicts.learned_eyes]
claim never uses eyes.usual_fade_ms except [verdicts.learned_fade_ms]

// No handler gets round the session's rules by starting another, or by making time pass.
claim never uses Session.new except [sitting.open_session]
claim never uses Session.advance except [sitting.keep_time]

// The swatch is aimed only by a key, a drag on the field or a press on the pad.
claim never uses Session.nudge_swatch except [keys.press, drags.drag_swatch]
claim never uses Session.aim_swatch except [pad.pick]

view Page() {
  live is_welcome = sitting.screen is :welcome

  // The first screen and the studio share an address, so each would keep the other's scrolling.
  task start_at_top {
    restart on @is_welcome

    Window.scroll("html", 0, 0)
  }

  <div
    class="dark"
    on.mount={
      leftovers.refuse_clicks()
      focus.guard_from_double_clicks()
    }
  >
    match sitting.screen {
      :welcome => <Welcome/>
      :studio(shown, look, order) => <Studio shown={shown} look={look} order={order}/>
      else => <Stage/>
    }
  </div>
}
