// The first screen, which shows the trick and explains how to take part.
import ./canvas { Canvas }
import ./landscape { Landscape }
import ./notebook
import ./scene { Scene }
import ./sitting
import ./verdicts { learned_eyes }

pub view Welcome() {
  live is_new = notebook.matches.is_empty()

  <main class="welcome" tabindex="-1" autofocus>
    <div class="pitch">
      <h1>"Colors That Are " <em>"Not There"</em></h1>
      if notebook.is_unreadable {
        <p class="alert" role="alert">
          "Your saved matches couldn't be read, so the page is starting without them."
        </p>
      }
      <p class="lead">
        "Stare at a color, and it leaves a ghost of another behind. Match a few of your ghosts, "
        "and get a landscape that only comes right once its colors have gone."
      </p>
      <div class="row">
        <button class="primary large" on.click={sitting.begin_next_trial()}>
          if @is_new { "Find my ghost colors" } else { "Match more ghosts" }
        </button>
        <button class="large" on.click={sitting.show_studio(sitting.scene, :painted)}>
          if @is_new { "Just show me" } else { "My landscapes" }
        </button>
      </div>
      <p class="muted">
        "Six colors take about four minutes, and nothing flashes rapidly. "
        "Turn off any night mode first, and stop if your eyes tire."
      </p>
    </div>
    <Triptych/>
    <ol>
      <Step title="Stare">
        "Hold your gaze on a dot for 15 seconds, with a colored shape beside it."
      </Step>
      <Step title="Match">
        "The shape goes, and its ghost stays. Drag until a swatch matches it, and mark when it fades."
      </Step>
      <Step title="Bloom">
        "Stare at a landscape that's painted for your eyes. It turns gray, and you see it in color."
      </Step>
    </ol>
  </main>
}

// One landscape, cut into three of its looks.
view Triptych() {
  live sample = Landscape(Scene {}, learned_eyes(sitting.painted_for))

  <figure>
    <div
      class="slices"
      role="img"
      aria-label="A mountain lake in strange colors, in gray, and in natural colors"
    >
      <Canvas drawing={@sample.drawing(:painted)} aria-hidden="true"/>
      <Canvas class="middle" drawing={@sample.drawing(:gray)} aria-hidden="true"/>
      <Canvas class="last" drawing={@sample.drawing(:predicted)} aria-hidden="true"/>
    </div>
    <figcaption>
      <span>"You stare at this,"</span>
      <span>"it turns to this,"</span>
      <span>"and you see this."</span>
    </figcaption>
  </figure>
}

view Step(title: Str, children: view()) {
  <li>
    <h2>{title}</h2>
    <p class="muted">children()</p>
  </li>
}
