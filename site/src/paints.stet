// Chooses the paint whose ghost will come nearest to each shade of a landscape.
import ./color { Rgb, Tint }
import ./eyes { Eyes }

// The paints are this far apart in tint, which is about a quarter of what an eye can tell apart.
const paint_spacing = 5

// No color that's as light as the blank screen has a stronger tint than this.
const strongest_paint = 260

// A ghost that's within this distance of the wanted tint counts as reaching it.
const reach = 10

// A natural color that a landscape should take on.
pub data Shade { name: Text, wanted: Rgb }

// A paint, and the ghost that it's predicted to leave.
pub data Prediction { paint: Rgb, ghost: Tint }

// A shade, and how it's to be made.
pub data Recipe { shade: Shade, paint: Rgb, ghost: Tint }

// The claims' own account of the paints: every fifth tint each way, wherever a screen can show it.
spec fn is_on_grid(tint: Tint) -> Bool {
  tint.a % 5 == 0 and tint.b % 5 == 0 and tint.a.abs() <= 260 and tint.b.abs() <= 260
}

spec fn is_offered(tint: Tint) -> Bool {
  is_on_grid(tint) and (tint == color.no_tint or tint.is_displayable())
}

spec fn paint_of(tint: Tint) -> Rgb {
  if tint == color.no_tint { color.neutral } else { tint.on_field() }
}

spec fn is_paint(paint: Rgb) -> Bool {
  any tint: Tint { is_offered(tint) and paint == paint_of(tint) }
}

// Whether this is one of the paints, and no other would leave this viewer a nearer ghost.
pub spec fn is_best_paint(paint: Rgb, wanted: Rgb, viewer: Eyes) -> Bool {
  is_paint(paint)
    and (every other: Tint {
      if is_offered(other) {
        gap(viewer.ghost_of(paint), wanted.tint())
          <= gap(viewer.ghost_of(paint_of(other)), wanted.tint())
      }
    })
}

// The colors that a screen can show at the blank screen's lightness, on a fine grid.
pub fn paint_box() -> List<Rgb> {
  claim result.has(color.neutral)
  claim every tint: Tint {
    if is_offered(tint) { result.has(paint_of(tint)) }
  }

  claim every paint in result { is_paint(paint) }

  tints = grid().filter(tint => tint != color.no_tint and tint.is_displayable())
  [color.neutral] + tints.map(tint => tint.on_field())
}

fn grid() -> List<Tint> {
  claim every tint: Tint { result.has(tint) == is_on_grid(tint) }

  steps = strongest_paint / paint_spacing
  var tints = List<Tint>()
  for a in -steps..steps + 1 {
    for b in -steps..steps + 1 {
      invariant every done: Tint {
        tints.has(done)
          == (is_on_grid(done) and (done.a < 5 * a or (done.a == 5 * a and done.b < 5 * b)))
      }

      tints.push(Tint { a: a * paint_spacing, b: b * paint_spacing })
    }
  }

  tints
}

// Gives each shade the paint whose predicted ghost is nearest to it. Aiming at the shade's exact
// opposite and clipping that to the screen would often shift its hue, so this tries every paint.
pub fn mix(shades: [Shade], paints: [Rgb], viewer: Eyes) -> List<Recipe> {
  require paints.size > 0
  claim result.size == shades.size
  claim every i, recipe in result { recipe.shade == shades[i] }
  claim every recipe in result {
    paints.has(recipe.paint) and recipe.ghost == viewer.ghost_of(recipe.paint)
  }

  // No other paint would have left a ghost that's nearer to what was wanted.
  claim every recipe in result {
    every other in paints {
      gap(recipe.ghost, recipe.shade.wanted.tint())
        <= gap(viewer.ghost_of(other), recipe.shade.wanted.tint())
    }
  }

  predictions = paints.map(paint => Prediction { paint, ghost: viewer.ghost_of(paint) })
  shades.map(shade => {
    best = nearest(predictions, shade.wanted.tint())
    Recipe { shade, paint: best.paint, ghost: best.ghost }
  })
}

fn nearest(predictions: [Prediction], wanted: Tint) -> Prediction {
  require predictions.size > 0
  claim predictions.has(result)
  claim every other in predictions { gap(result.ghost, wanted) <= gap(other.ghost, wanted) }

  predictions.min_by(it => it.ghost.squared_distance(wanted)) else panic("there are no paints")
}

// The claims' own measure of distance, which is kept apart from the one that the search uses.
spec fn gap(one: Tint, other: Tint) -> Int {
  (one.a - other.a) * (one.a - other.a) + (one.b - other.b) * (one.b - other.b)
}

// The color that should be seen when the ghost lies over the shade's gray.
pub fn Recipe.predicted(self) -> Rgb { @ghost.over(@shade.wanted.lightness()) }

pub fn Recipe.is_in_reach(self) -> Bool {
  @ghost.squared_distance(@shade.wanted.tint()) <= reach * reach
}
