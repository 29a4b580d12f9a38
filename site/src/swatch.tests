import colors

test "a tint that's too strong keeps its hue" {
  var swatch = Swatch()
  swatch.aim_at(-300.0, 400.0)
  expect swatch.aim == Tint { a: -72, b: 96 }
  swatch.aim_at(30.0, -40.0)
  expect swatch.aim == Tint { a: 30, b: -40 }
}

test "the swatch glides to its aim, and stops there" {
  var swatch = Swatch()
  swatch.aim_at(60.0, -8.0)
  swatch.glide(30)
  expect swatch.shown == Tint { a: 10, b: -8 }
  swatch.glide(250)
  expect swatch.shown == swatch.aim
}

fn luminance(shown: Rgb) -> F64 {
  light = [shown.red, shown.green, shown.blue].map(it => colors.srgb_to_linear(F64(it) / 255.0))
  0.2126 * light[0] + 0.7152 * light[1] + 0.0722 * light[2]
}

// WCAG counts a change of a tenth in luminance as half of a flash.
test "every aim can be displayed, and no two differ enough in luminance to make a flash" {
  var swatch = Swatch(), darkest = 1.0, lightest = 0.0
  for a in -130..=130 by 2 {
    for b in -130..=130 by 2 {
      swatch.aim_at(F64(a), F64(b))
      expect swatch.aim.is_displayable()
      darkest = min(darkest, luminance(swatch.chosen()))
      lightest = max(lightest, luminance(swatch.chosen()))
    }
  }

  expect lightest - darkest < 0.1
}

test "no two tints that a glide can pass through differ enough in luminance to make a flash" {
  var luminances = List<F64>()
  for a in -130..=130 {
    for b in -130..=130 {
      if Pale.of(Tint { a, b }) is some(tint) { luminances.push(luminance(tint.on_field())) }
    }
  }

  // That's a square of 241 tints a side, less four corners of 2,485.
  expect luminances.size == 48_141
  expect (luminances.max() else 1.0) - (luminances.min() else 0.0) < 0.1
}

test "no drag is too far for the swatch, in any direction" {
  var swatch = Swatch()
  for tenth in 0..3600 {
    angle = (F64(tenth) / 10.0).to_radians()
    for distance in [119.9, 120.0, 120.7, 1e9] {
      swatch.aim_at(distance * angle.cos(), distance * angle.sin())
      expect swatch.aim.strength().is_near(120.0, 1.0)
    }
  }
}

test "an aim that isn't a number leaves the swatch as it was" {
  var swatch = Swatch()
  swatch.aim_at(30.0, -40.0)
  swatch.aim_at(0.0, each((-1.0).sqrt(), 1000.0.exp()))
  expect swatch.aim == Tint { a: 30, b: -40 }
}

test "no aim makes the swatch too strong" (a: F64, b: F64) {
  var swatch = Swatch()
  swatch.aim_at(a, b)
  expect swatch.aim.strength() < 121.0
}
