import ./eyes { Match }

fn recipe_for(wanted: Rgb, viewer: Eyes) -> Recipe {
  mix([Shade { name: "Shade", wanted }], paint_box(), viewer)[0]
}

test "every paint is as light as the blank screen" {
  paints = paint_box()
  expect paints.size == 3564
  expect paints.all(paint => paint.lightness().is_near(color.field_lightness, 0.005))
}

test "every screen color that's as light as the blank screen has a paint close by" {
  tints = paint_box().map(paint => paint.tint())
  for red in 0..=255 by 15 {
    for green in 0..=255 by 3 {
      for blue in 0..=255 by 15 {
        screen = Rgb { red: u8(red), green: u8(green), blue: u8(blue) }
        if not screen.lightness().is_near(color.field_lightness, 0.002) { continue }
        wanted = screen.tint()
        expect tints.any(tint => tint.squared_distance(wanted) <= reach * reach)
      }
    }
  }
}

test "gray is painted gray" {
  recipe = recipe_for(color.hex(0x777777), Eyes([]))
  expect recipe.paint == color.neutral and recipe.is_in_reach()
  expect recipe.predicted() == color.hex(0x777777)
}

test "a soft blue is within reach, and is painted in its opposite" {
  recipe = recipe_for(Tint { a: -14, b: -35 }.on_field(), Eyes([]))
  expect recipe.is_in_reach()
  expect recipe.paint.tint().squared_distance(Tint { a: 40, b: 100 }) <= 25
}

test "pure red is out of reach, and gets a paint from the screen's sky-blue corner" {
  recipe = recipe_for(color.hex(0xff0000), Eyes([]))
  expect not recipe.is_in_reach()
  expect recipe.paint.red < 60 and recipe.paint.blue > 245
}

test "a shade that's out of reach for faint ghosts is within reach for strong ones" {
  (magenta, green) = (Tint { a: 100, b: -70 }.on_field(), Tint { a: -90, b: 63 }.on_field())
  strong = Eyes([Match { stared_at: magenta, ghost: green, fade_ms: 5000 }])
  grass = Tint { a: -100, b: 70 }.on_field()
  expect not recipe_for(grass, Eyes([])).is_in_reach()
  expect recipe_for(grass, strong).is_in_reach()
}

test "no paint has a ghost that's nearer than the chosen one's" (
  matches: List<Match>,
  wanted: Rgb,
  others: List<Rgb>,
) {
  viewer = Eyes(matches)
  paints = others + [color.neutral]
  recipe = mix([Shade { name: "Shade", wanted }], paints, viewer)[0]
  expect paints.all(
    other => miss(viewer, recipe.paint, wanted) <= miss(viewer, other, wanted) + 1e-9
  )
}

fn miss(viewer: Eyes, paint: Rgb, wanted: Rgb) -> F64 {
  (ghost, aim) = (viewer.ghost_of(paint), wanted.tint())
  F64(ghost.a - aim.a).hypot(F64(ghost.b - aim.b))
}
