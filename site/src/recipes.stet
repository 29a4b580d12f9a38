// The studio's account of how each shade of the landscape is made.
import fields
import extra/data_table
import ./chip { Chip }
import ./paints { Recipe }

data Row { position: Int, name: Text, reach: Text }
Row is fields.Fields

// Nothing sorts, since rows of bright colors that changed places at each press could flash.
const columns = [
  data_table.column("name", "Shade", sortable: false),
  data_table.column("wanted", "Wanted", sortable: false, has_data: false),
  data_table.column("paint", "Painted", sortable: false, has_data: false),
  data_table.column("predicted", "Predicted", sortable: false, has_data: false),
  data_table.column("reach", "Reach", sortable: false),
]

pub view Recipes(recipes: List<Recipe>) {
  live rows = List.filled_by(recipes.size, i => row_for(i, recipes[i]))
  live table = data_table.table(@rows, row => row.name, columns, is_paged: false)
  live reached = recipes.count(recipe => recipe.is_in_reach())

  <section class="ledger" aria-labelledby="paints">
    <div class="stack">
      <h2 id="paints">"The paints"</h2>
      <p>"{@reached} of {recipes.size} shades are within reach."</p>
      <p class="muted">
        "A ghost is paler than the color that leaves it, and a screen can only go so far. "
        "A shade that's out of reach gets the paint whose ghost comes nearest."
      </p>
    </div>
    <data_table.Table table={@table} label="The paints">
      view cell(row, field) {
        recipe = recipes.get(row.position) else return
        match field {
          "wanted" => <Chip shown={recipe.shade.wanted}/>
          "paint" => <Chip shown={recipe.paint}/>
          "predicted" => <Chip shown={recipe.predicted()}/>
          "reach" => <span class.muted={not recipe.is_in_reach()}>{row.reach}</span>
          else => "{row.name}"
        }
      }
    </data_table.Table>
  </section>
}

fn row_for(position: Int, recipe: Recipe) -> Row {
  Row {
    position,
    name: recipe.shade.name,
    reach: if recipe.is_in_reach() { "In reach" } else { "Out of reach" },
  }
}
