// The words and the controls under the stage's dot.
import browser
import ./color
import ./focus
import ./notebook
import ./pad { Pad }
import ./screens { Reason, Screen }
import ./sitting
import ./wording

pub view Guidance() {
  live words = words_for(sitting.screen)

  <footer class.has-pad={sitting.is_adjusting} class.has-bloomed={sitting.has_bloomed}>
    if sitting.is_adjusting { <Pad/> }
    <div class="controls">
      <div role="status">
        <h1>{@words.0}</h1>
        <p class.advice={sitting.screen is not :paused(_, _)}>
          {@words.1}
          // Advice that speaks of keys ends here, where a touch screen can leave them out.
          if sitting.screen is :matching(_) { <span class="keys">", or use arrow keys"</span> "." }
          if sitting.has_bloomed {
            " Hold the picture"
            <span class="keys">", or the down arrow,"</span>
            " to bring the bloom back."
          }
        </p>
      </div>
      <div class="row" on.mount={focus.return_on_answer(element)}><Buttons/></div>
    </div>
  </footer>
}

// A title and a sentence. Nobody can read while they stare, so a rest says what's coming.
fn words_for(screen: Screen) -> (Text, Text) {
  match screen {
    :resting(:landscape(_)) =>
      ("Rest your eyes", "Look only at the dot, and keep looking at it when the picture changes.")
    :resting(_) if notebook.matches.is_empty() => (
      "Rest your eyes",
      "A shape is coming. Look only at the dot. When the shape goes, keep looking, "
        + "drag until the swatch on the right matches the ghost on the left, and mark when it fades.",
    )
    :resting(_) => ("Rest your eyes", "When the ring runs out, hold your gaze on the dot.")
    :staring(_) => ("Keep your eyes on the dot", "Blink if you need to, but don't look away.")
    :matching(_) => ("Match the ghost", "Eyes on the dot. Drag over the shapes")
    :reviewing(_, fade_ms) =>
      ("It lasted {wording.in_seconds(fade_ms)}", "You can still adjust the swatch from memory.")
    :paused(_, reason) => ("Paused", "{cause(reason)}, so this one will start again from its rest.")
    :blooming(_) if sitting.has_bloomed =>
      ("There's no color in this picture", "Any that you saw was your own.")
    :blooming(_) => ("Keep looking at the dot", "")
    :topping_up(_) => ("Keep your eyes on the dot", "")
    :welcome | :studio(_, _, _) => ("", "")
  }
}

table cause(reason: Reason) -> Str {
  :away    => "You were away"
  :resized => "The picture changed size"
  :stalled => "The device fell behind"
  :lost    => "The picture was lost"
}

view Buttons() {
  match sitting.screen {
    :matching(_) => <MainButton>"It has faded"</MainButton>
    :reviewing(trial, _) => {
      <MainButton>
        if sitting.chosen_ghost == color.neutral { "I saw no color" } else { "Keep this match" }
      </MainButton>
      <button on.click={sitting.redo(trial)}>"Redo"</button>
    }
    :paused(_, _) => <MainButton>"Start again"</MainButton>
    :blooming(seen) if sitting.has_bloomed => {
      <MainButton>"See the prediction"</MainButton>
      <button on.click={sitting.begin(:landscape(seen))}>"Watch again"</button>
    }
    else => {}
  }
}

// Space does the same, so that it can be pressed without looking.
view MainButton(children: view()) {
  <button class="primary" aria-keyshortcuts="Space" on.click={sitting.proceed()}>
    children()
    <kbd aria-hidden="true">"Space"</kbd>
  </button>
}
