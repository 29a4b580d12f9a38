// Colors a scene for one person's eyes.
import ./coast
import ./color { Rgb }
import ./drawing { Drawing, Line, Mark }
import ./eyes { Eyes }
import ./fields
import ./lake
import ./paints { Recipe }
import ./scene { Look, Scene }
import ./sketch { Piece, Sketch }

// The outlines are the same in every look. They hold each ghost in its place when the paint goes.
const ink = Line { color: color.hex(0x484848), width: 3.0 }

pub type Landscape { pieces: List<Piece>, pub readonly recipes: List<Recipe> }

pub fn Landscape.new(chosen: Scene, viewer: Eyes) -> Landscape {
  var picture = Sketch(chosen.seed)
  match chosen.place {
    :lake => lake.draw(edit picture)
    :fields => fields.draw(edit picture)
    :coast => coast.draw(edit picture)
  }

  Landscape {
    pieces: picture.pieces,
    recipes: paints.mix(picture.shades(), paints.paint_box(), viewer),
  }
}

pub fn Landscape.drawing(self, look: Look) -> Drawing {
  marks = @pieces.map(piece => {
    recipe = @recipes.first_where(it => it.shade == piece.shade) else panic("a shade wasn't mixed")
    Mark {
      path: piece.path,
      fill: fill_for(recipe, look),
      line: if piece.is_outlined { ink } else { none },
    }
  })

  Drawing { width: sketch.width, height: sketch.height, marks }
}

fn fill_for(recipe: Recipe, look: Look) -> Rgb {
  match look {
    :painted => recipe.paint
    :gray => recipe.shade.wanted.gray()
    :predicted => recipe.predicted()
    :wanted => recipe.shade.wanted
  }
}
