import ./scene { Place }

fn fills(chosen: Scene, look: Look) -> List<Rgb> {
  Landscape(chosen, Eyes([])).drawing(look).marks.filter_map(mark => mark.fill)
}

test "the painted picture has only colors from the paint box" {
  box = paints.paint_box()
  expect fills(Scene { place: each(Place.all) }, :painted).all(fill => box.has(fill))
}

test "the gray picture has no color in it, and goes from dark to light" {
  grays = fills(Scene { place: each(Place.all) }, :gray)
  expect grays.all(fill => fill.red == fill.green and fill.green == fill.blue)
  expect grays.any(fill => fill.red < 120) and grays.any(fill => fill.red > 230)
}

test "the painted and gray pictures line up exactly, or the ghosts would miss their places" {
  scenery = Landscape(Scene { place: each(Place.all), seed: 7 }, Eyes([]))
  expect scenery.drawing(:painted).marks.map(mark => (mark.path, mark.line))
    == scenery.drawing(:gray).marks.map(mark => (mark.path, mark.line))
}

test "a seed always gives the same picture, and another seed gives another" {
  place = each(Place.all)
  first = Landscape(Scene { place, seed: 1 }, Eyes([])).pieces
  expect first == Landscape(Scene { place, seed: 1 }, Eyes([])).pieces
  expect first != Landscape(Scene { place, seed: 2 }, Eyes([])).pieces
}

test "no two shades of a place share a name" {
  recipes = Landscape(Scene { place: each(Place.all) }, Eyes([])).recipes
  expect Set.of(recipes.map(recipe => recipe.shade.name)).size == recipes.size
}
