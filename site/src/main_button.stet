// What a pointer's move says about its main button. A finger or a pen that's touching counts as
// one.
import browser

pub type Change = pressed | released

pub fn is_down(event: PointerEvent) -> Bool {
  browser.event_of(event.handle)?.as<MouseEvent>() is some(mouse) and (mouse.buttons & 1) != 0
}

// While another button is down, the main one's press or release comes as a move.
pub fn change_in(move: PointerEvent) -> Change? {
  if move.button != 0 or move.touch { return none }
  if is_down(move) { :pressed } else { :released }
}
