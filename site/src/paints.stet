// Chooses the paint whose ghost will come nearest to each shade of a landscape.
import ./color { Rgb, Tint }
import ./eyes { Eyes }

// The paints are this far apart in tint, which is about a quarter of what an eye can tell apart.
const paint_spacing = 5

// No color that's as light as the blank screen has a stronger tint than this.
const strongest_paint = 260

// A ghost that's within this distance of the wanted tint counts as reaching it.
const reach = 10

// A natural color that a landscape should take on.
pub data Shade { name: Text, wanted: Rgb }

// A paint, and the ghost that it's predicted to leave.
pub data Prediction { paint: Rgb, ghost: Tint }

// A shade, and how it's to be made.
pub data Recipe { shade: Shade, paint: Rgb, ghost: Tint }

// The colors that a screen can show at the blank screen's lightness, on a fine grid.
pub fn paint_box() -> List<Rgb> {
  claim result.has(color.neutral)

  var paints: List<Rgb> = [color.neutral]
  for a in -strongest_paint..=strongest_paint by paint_spacing {
    for b in -strongest_paint..=strongest_paint by paint_spacing {
      tint = Tint { a, b }
      if tint != color.no_tint and tint.is_displayable() { paints.push(tint.on_field()) }
    }
  }

  paints
}

// Gives each shade the paint whose predicted ghost is nearest to it. Aiming at the shade's exact
// opposite and clipping that to the screen would often shift its hue, so this tries every paint.
pub fn mix(shades: [Shade], paints: [Rgb], viewer: Eyes) -> List<Recipe> {
  require paints.size > 0
  claim result.size == shades.size
  claim every i, recipe in result { recipe.shade == shades[i] }
  claim every recipe in result {
    paints.has(recipe.paint) and recipe.ghost == viewer.ghost_of(recipe.paint)
  }

  // No other paint would have left a ghost that's nearer to what was wanted.
  claim every recipe in result {
    every other in paints {
      gap(recipe.ghost, recipe.shade.wanted.tint())
        <= gap(viewer.ghost_of(other), recipe.shade.wanted.tint())
    }
  }

  predictions = paints.map(paint => Prediction { paint, ghost: viewer.ghost_of(paint) })
  shades.map(shade => {
    best = nearest(predictions, shade.wanted.tint())
    Recipe { shade, paint: best.paint, ghost: best.ghost }
  })
}

fn nearest(predictions: [Prediction], wanted: Tint) -> Prediction {
  require predictions.size > 0
  claim predictions.has(result)
  claim every other in predictions { gap(result.ghost, wanted) <= gap(other.ghost, wanted) }

  predictions.min_by(it => it.ghost.squared_distance(wanted)) else panic("there are no paints")
}

// The claims' own measure of distance, which is kept apart from the one that the search uses.
spec fn gap(one: Tint, other: Tint) -> Int {
  (one.a - other.a) * (one.a - other.a) + (one.b - other.b) * (one.b - other.b)
}

// The color that should be seen when the ghost lies over the shade's gray.
pub fn Recipe.predicted(self) -> Rgb { @ghost.over(@shade.wanted.lightness()) }

pub fn Recipe.is_in_reach(self) -> Bool {
  @ghost.squared_distance(@shade.wanted.tint()) <= reach * reach
}
