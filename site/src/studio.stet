// The room where a landscape is chosen and looked over.
import icons { Icon }
import widgets/tabs
import ./canvas { Canvas }
import ./drawing { Drawing }
import ./ghosts { Ghosts }
import ./keepsake
import ./landscape { Landscape }
import ./notebook
import ./recipes { Recipes }
import ./scene { Look, Place, Scene }
import ./screens { Order }
import ./sitting
import ./trials { round_size }
import ./verdicts { learned_eyes }

pub view Studio(shown: Scene, look: Look, order: Order) {
  live landscape = Landscape(shown, learned_eyes(sitting.painted_for))
  live drawing = @landscape.drawing(look)

  <main class="studio" tabindex="-1" autofocus>
    <header>
      <button class="plain brand" on.click={sitting.show_welcome()}>
        "Colors That Are Not There"
      </button>
    </header>
    <div class="workbench">
      <div class="stack">
        <tabs.Panel id="looks">
          <Easel drawing={@drawing} label="{shown.place.title}, {look.name}"/>
        </tabs.Panel>
        <div class="row looks">
          <tabs.Tabs
            id="looks"
            aria-label="Ways to see it"
            items={Look.all}
            selected={sitting.look}
            on.select={sitting.show_studio(sitting.scene, value)}
          >
            view label(choice) { {choice.title} }
          </tabs.Tabs>
          <p class="muted">{look.caption}</p>
        </div>
      </div>
      <Controls on.save={keepsake.save(@drawing, "{shown.place.name}-{look.name}")}/>
    </div>
    <Ghosts order={order}/>
    <Recipes recipes={@landscape.recipes}/>
  </main>
}

view Controls(on.save) {
  live used = verdicts.counted(sitting.painted_for).size
  live to_check = trials.patches_to_check(sitting.painted_for).size

  <aside>
    <div class="offer">
      <h1>
        if @used == 0 { "Painted for typical eyes" } else { "Painted for your eyes" }
      </h1>
      <p class="muted">{basis(sitting.painted_for.size, @used)}</p>
      <button class="primary large" on.click={sitting.begin(:landscape(sitting.scene))}>
        <Icon name={icons.eye}/>"Watch it bloom"
      </button>
      <button class="large" on.click={sitting.begin_next_trial()}>{invitation()}</button>
      if @to_check > 0 {
        <button class="large" on.click={sitting.begin_checks()}>
          "Check {@to_check.with_noun("doubtful color", "doubtful colors")}"
        </button>
      }
    </div>
    <div class="places" role="group" aria-label="Landscape">
      for place in Place.all { <PlaceButton place={place}/> }
    </div>
    <div class="row">
      <button class="ghost" on.click={sitting.rearrange()}>
        <Icon name={icons.shuffle}/>"Rearrange"
      </button>
      <button class="ghost" on.click={on.save()}>
        <Icon name={icons.download}/>"Save picture"
      </button>
    </div>
  </aside>
}

view PlaceButton(place: Place) {
  live thumbnail = Landscape(Scene { place }, learned_eyes([])).drawing(:wanted)

  <button
    class="ghost"
    aria-pressed={sitting.scene.place == place}
    on.click={sitting.show_studio(Scene { ..sitting.scene, place }, sitting.look)}
  >
    <Canvas class="thumbnail" drawing={@thumbnail} aria-hidden="true"/>
    {place.title}
  </button>
}

fn basis(saved: Int, used: Int) -> Text {
  if saved == 0 {
    return "You haven't matched any ghosts yet, so these colors are a guess."
  }

  if used == 0 {
    return "Your matches disagree with each other, so all {saved} were left out, "
      + "and these colors are a guess."
  }

  var words = "These colors were mixed from {used.with_noun("match", "matches")} of yours."
  if used < saved {
    left_out = (saved - used).with_noun("match was", "matches were")
    words.add(" {left_out} left out for disagreeing with your others.")
  }

  if saved < round_size { words.add(" Hues that you haven't tried are still a guess.") }
  words
}

fn invitation() -> Text {
  if notebook.matches.is_empty() { return "Find my ghost colors" }
  left = round_size - trials.made_this_round(notebook.matches)
  "Match {left} more {if left == 1 { "ghost" } else { "ghosts" }}"
}

data Layer { key id: Int, drawing: Drawing }

// A new drawing fades in over the one before.
view Easel(drawing: Drawing, label: Str) {
  var layers: List<Layer> = [Layer { id: 0, drawing }]

  task lay_over {
    restart on drawing

    top = @layers.last() else return
    if top.drawing != drawing { @layers = [top, Layer { id: top.id + 1, drawing }] }
  }

  <div class="easel" role="img" aria-label={label}>
    for layer in @layers { <Canvas drawing={layer.drawing} aria-hidden="true"/> }
  </div>
}
