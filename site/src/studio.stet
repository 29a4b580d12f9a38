// The room where a landscape is chosen and looked over.
import icons { Icon }
import widgets/tabs
import ./canvas { Canvas }
import ./drawing { Drawing }
import ./eyes { Eyes }
import ./ghosts { Ghosts }
import ./keepsake
import ./landscape { Landscape }
import ./notebook
import ./recipes { Recipes }
import ./scene { Look, Place, Scene }
import ./session { Order }
import ./sitting
import ./trials { round_size }

pub view Studio(shown: Scene, look: Look, order: Order) {
  live landscape = Landscape(shown, Eyes(sitting.painted_for))
  live drawing = @landscape.drawing(look)

  <main class="studio" tabindex="-1" autofocus>
    <header>
      <button class="plain brand" on.click={sitting.show_welcome()}>
        "Colors That Are Not There"
      </button>
    </header>
    <div class="workbench">
      <div class="stack">
        <tabs.Panel id="looks">
          <Easel drawing={@drawing} label="{shown.place.title}, {look.name}"/>
        </tabs.Panel>
        <div class="row looks">
          <tabs.Tabs
            id="looks"
            aria-label="Ways to see it"
            items={Look.all}
            selected={sitting.look}
            on.select={sitting.show_studio(sitting.scene, value)}
          >
            view label(choice) { {choice.title} }
          </tabs.Tabs>
          <p class="muted">{look.caption}</p>
        </div>
      </div>
      <Controls on.save={keepsake.save(@drawing, "{shown.place.name}-{look.name}")}/>
    </div>
    <Ghosts order={order}/>
    <Recipes recipes={@landscape.recipes}/>
  </main>
}

view Controls(on.save) {
  live count = sitting.painted_for.size

  <aside>
    <div class="offer">
      <h1>
        if @count == 0 { "Painted for typical eyes" } else { "Painted for your eyes" }
      </h1>
      <p class="muted">{basis(@count)}</p>
      <button class="primary large" on.click={sitting.begin(:landscape(sitting.scene))}>
        <Icon name={icons.eye}/>"Watch it bloom"
      </button>
      <button class="large" on.click={sitting.begin_next_trial()}>{invitation()}</button>
    </div>
    <div class="places" role="group" aria-label="Landscape">
      for place in Place.all { <PlaceButton place={place}/> }
    </div>
    <div class="row">
      <button class="ghost" on.click={sitting.rearrange()}>
        <Icon name={icons.shuffle}/>"Rearrange"
      </button>
      <button class="ghost" on.click={on.save()}>
        <Icon name={icons.download}/>"Save picture"
      </button>
    </div>
  </aside>
}

view PlaceButton(place: Place) {
  live thumbnail = Landscape(Scene { place }, Eyes([])).drawing(:wanted)

  <button
    class="ghost"
    aria-pressed={sitting.scene.place == place}
    on.click={sitting.show_studio(Scene { ..sitting.scene, place }, sitting.look)}
  >
    <Canvas class="thumbnail" drawing={@thumbnail} aria-hidden="true"/>
    {place.title}
  </button>
}

fn basis(count: Int) -> Text {
  if count == 0 {
    return "You haven't matched any ghosts yet, so these colors are a guess."
  }

  learned = "These colors were mixed from {count.with_noun("match", "matches")} of yours."
  if count < round_size {
    "{learned} Hues that you haven't tried are still a guess."
  } else {
    learned
  }
}

fn invitation() -> Text {
  if notebook.matches.is_empty() { return "Find my ghost colors" }
  left = round_size - trials.made_this_round(notebook.matches)
  "Match {left} more {if left == 1 { "ghost" } else { "ghosts" }}"
}

data Layer { key id: Int, drawing: Drawing }

// A new drawing fades in over the one before.
view Easel(drawing: Drawing, label: Str) {
  var layers: List<Layer> = [Layer { id: 0, drawing }]

  task lay_over {
    restart on drawing

    top = @layers.last() else return
    if top.drawing != drawing { @layers = [top, Layer { id: top.id + 1, drawing }] }
  }

  <div class="easel" role="img" aria-label={label}>
    for layer in @layers { <Canvas drawing={layer.drawing} aria-hidden="true"/> }
  </div>
}
