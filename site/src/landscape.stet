// Colors a scene for one person's eyes.
import ./coast
import ./color { Rgb }
import ./drawing { Drawing, Line, Mark }
import ./eyes { Eyes }
import ./fields
import ./lake
import ./paints { Recipe }
import ./scene { Look, Scene }
import ./sketch { Piece, Sketch }

// The outlines are the same in every look. They hold each ghost in its place when the paint goes.
const ink = Line { color: color.hex(0x484848), width: 3.0 }

pub type Landscape { pieces: List<Piece>, pub readonly recipes: List<Recipe> }
  // Every piece's shade has been mixed.
  claim every piece in @pieces {
    any recipe in @recipes { recipe.shade == piece.shade }
  }

pub fn Landscape.new(chosen: Scene, viewer: Eyes) -> Landscape {
  claim every recipe in result.recipes {
    paints.is_best_paint(recipe.paint, recipe.shade.wanted, viewer)
      and recipe.ghost == viewer.ghost_of(recipe.paint)
  }

  var picture = Sketch(chosen.seed)
  match chosen.place {
    :lake => lake.draw(edit picture)
    :fields => fields.draw(edit picture)
    :coast => coast.draw(edit picture)
  }

  Landscape {
    pieces: picture.pieces,
    recipes: paints.mix(picture.shades(), paints.paint_box(), viewer),
  }
}

pub fn Landscape.drawing(self, look: Look) -> Drawing {
  claim result.marks.size == @pieces.size
  claim every i, piece in @pieces {
    any recipe in @recipes {
      recipe.shade == piece.shade
        and result.marks[i].fill == match look {
          :painted => recipe.paint
          :gray => piece.shade.wanted.gray()
          :predicted => recipe.ghost.over(piece.shade.wanted.lightness())
          :wanted => piece.shade.wanted
        }
    }
  }

  // The look changes only the fills, so each ghost falls exactly on its gray.
  claim every i, piece in @pieces {
    result.marks[i].path == piece.path
      and result.marks[i].line == if piece.is_outlined { some(ink) } else { none }
  }

  marks = @pieces.map(piece => {
    recipe = @recipes.first_where(it => it.shade == piece.shade) else panic("a shade wasn't mixed")
    Mark {
      path: piece.path,
      fill: fill_for(recipe, look),
      line: if piece.is_outlined { ink } else { none },
    }
  })

  Drawing { width: sketch.width, height: sketch.height, marks }
}

// Each piece of the picture that's stared at is filled with the best of all the paints.
pub proof fn is_painted_with_the_best(chosen: Scene, viewer: Eyes) {
  landscape = Landscape(chosen, viewer)
  claim every i, mark in landscape.drawing(:painted).marks {
    mark.fill is some(paint)
      and paints.is_best_paint(paint, landscape.pieces[i].shade.wanted, viewer)
  }
}

// No piece of the gray picture is filled with any color.
pub proof fn is_all_gray(landscape: Landscape) {
  claim every mark in landscape.drawing(:gray).marks {
    mark.fill is some(fill) and fill.red == fill.green and fill.green == fill.blue
  }
}

fn fill_for(recipe: Recipe, look: Look) -> Rgb {
  match look {
    :painted => recipe.paint
    :gray => recipe.shade.wanted.gray()
    :predicted => recipe.predicted()
    :wanted => recipe.shade.wanted
  }
}
