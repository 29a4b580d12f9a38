// The gray screen on which all the staring is done. Its dot stays in one place throughout.
import ./canvas { Canvas }
import ./color
import ./drawing { Drawing }
import ./session { Screen }
import ./sitting
import ./trial_art

pub view Stage() {
  live drawing = drawing_of(sitting.screen)

  <main class="stage light" style.background-color={color.neutral.to_color()}>
    <header>
      <button class="ghost" on.click={sitting.leave()}>"Stop"</button>
    </header>
    <div class="field">
      <Canvas drawing={@drawing} aria-label={description_of(sitting.screen)}/>
      <Dot/>
    </div>
    <footer><Guidance/></footer>
  </main>
}

fn drawing_of(screen: Screen) -> Drawing {
  match screen {
    :staring(:patch(patch)) => trial_art.stare(patch)
    :matching(patch) | :reviewing(patch, _) =>
      trial_art.comparison(patch.shape, sitting.swatch_color)
    else => trial_art.blank()
  }
}

fn description_of(screen: Screen) -> Text {
  match screen {
    :staring(:patch(patch)) => "{patch.name} {patch.shape.name}"
    :matching(patch) | :reviewing(patch, _) => "An empty {patch.shape.name}, beside your swatch"
    else => "Plain gray"
  }
}

// The ring round the dot shows the time that's left, so that nobody has to look away to find out.
view Dot() {
  <svg class="dot" viewBox="-20 -20 40 40" aria-hidden="true">
    if sitting.screen.duration_ms() is some(duration_ms) {
      left = max(0.0, 1.0 - F64(sitting.age_ms) / F64(duration_ms))
      <circle class="ring" r="15" pathLength="1" stroke-dasharray="{left} 1"/>
    }
    <circle class="center" r="5"/>
  </svg>
}

view Guidance() {
  match sitting.screen {
    :resting(_) => <Words title="Rest your eyes">
      "When the ring runs out, hold your gaze on the dot."
    </Words>
    :staring(_) => <Words title="Keep your eyes on the dot">
      "Blink if you need to, but don't look away."
    </Words>
    :paused(subject) => <div class="controls">
      <Words title="Paused">"You were away, so this one will start again from its rest."</Words>
      <button class="primary" on.click={sitting.begin(subject)}>"Start again"</button>
    </div>
    else => {}
  }
}

view Words(title: Str, children: view()) {
  <div class="words" role="status">
    <h1>{title}</h1>
    <p>children()</p>
  </div>
}
