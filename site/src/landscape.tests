import ./helpers { skewed_matches }
import ./scene { Place }

fn fills(chosen: Scene, look: Look) -> List<Rgb> {
  Landscape(chosen, Eyes([])).drawing(look).marks.filter_map(mark => mark.fill)
}

test "the painted picture has only colors from the paint box" {
  box = paints.paint_box()
  expect fills(Scene { place: each(Place.all) }, :painted).all(fill => box.has(fill))
}

// The colors that are as light as the blank screen, found from a screen's own bytes and not from
// the paint box. More green is always lighter.
fn screen_colors() -> List<Rgb> {
  var found = List<Rgb>()
  for red in 0..=255 by 3 {
    for blue in 0..=255 by 3 {
      column = List.filled_by(256, green => Rgb { red: u8(red), green: u8(green), blue: u8(blue) })
      found.push(column[column.partition_point(it => it.lightness() < 0.75)])
    }
  }

  found
}

fn miss(ghost: color.Tint, wanted: color.Tint) -> F64 {
  F64(ghost.a - wanted.a).hypot(F64(ghost.b - wanted.b))
}

// Paints that are 5 apart, ghosts that are half as strong, and rounding account for under 3. An eye
// can tell tints apart at about 20.
test "no color of the screen's would do noticeably better than the one that a piece is drawn in" {
  set_time_limit(120s)
  viewer = Eyes(skewed_matches(each(0, 1, 12)))
  ghosts = screen_colors().map(it => viewer.ghost_of(it))
  landscape = Landscape(Scene { place: each(Place.all) }, viewer)
  marks = landscape.drawing(:painted).marks
  drawn = Set.of(List.filled_by(marks.size, i => (landscape.pieces[i].shade.wanted, marks[i].fill)))
  expect drawn.size >= 15
  for (wanted, fill) in drawn {
    aim = wanted.tint()
    best = ghosts.map(ghost => miss(ghost, aim)).min() else panic("there are no colors")
    expect miss(viewer.ghost_of(fill else panic("a piece is bare")), aim) <= best + 3.0
  }
}

test "the gray picture has no color in it, and goes from dark to light" {
  grays = fills(Scene { place: each(Place.all) }, :gray)
  expect grays.all(fill => fill.red == fill.green and fill.green == fill.blue)
  expect grays.any(fill => fill.red < 120) and grays.any(fill => fill.red > 230)
}

test "the painted and gray pictures line up exactly, or the ghosts would miss their places" {
  scenery = Landscape(Scene { place: each(Place.all), seed: 7 }, Eyes([]))
  expect scenery.drawing(:painted).marks.map(mark => (mark.path, mark.line))
    == scenery.drawing(:gray).marks.map(mark => (mark.path, mark.line))
}

test "a seed always gives the same picture, and another seed gives another" {
  place = each(Place.all)
  first = Landscape(Scene { place, seed: 1 }, Eyes([])).pieces
  expect first == Landscape(Scene { place, seed: 1 }, Eyes([])).pieces
  expect first != Landscape(Scene { place, seed: 2 }, Eyes([])).pieces
}

test "no two shades of a place share a name" {
  recipes = Landscape(Scene { place: each(Place.all) }, Eyes([])).recipes
  expect Set.of(recipes.map(recipe => recipe.shade.name)).size == recipes.size
}
