// The shades and the things that several landscapes have. A thing stands on the point `at`.
import ./color { hex }
import ./paints { Shade }
import ./paths { Point, circle, ellipse, placed, polygon }
import ./sketch { Sketch }

pub const high_sky = Shade { name: "High sky", wanted: hex(0x93bfe6) }
pub const sky = Shade { name: "Sky", wanted: hex(0xabd0ee) }
pub const low_sky = Shade { name: "Low sky", wanted: hex(0xc8e3f2) }
pub const white = Shade { name: "White", wanted: hex(0xf8f6f1) }
pub const shaded_white = Shade { name: "Shaded white", wanted: hex(0xcdd6ea) }
pub const sun = Shade { name: "Sun", wanted: hex(0xfdecaa) }
pub const meadow = Shade { name: "Meadow", wanted: hex(0xafc584) }
pub const grass = Shade { name: "Grass", wanted: hex(0x86ab62) }
pub const evergreen = Shade { name: "Evergreen", wanted: hex(0x5c8764) }
pub const deep_green = Shade { name: "Deep green", wanted: hex(0x416a58) }
pub const wood = Shade { name: "Wood", wanted: hex(0x75594a) }
pub const red = Shade { name: "Red", wanted: hex(0xcd6654) }

pub fn backdrop() -> Text {
  paths.rectangle(0.0, 0.0, F64(sketch.width), F64(sketch.height))
}

pub fn day_sky(edit picture: Sketch) {
  picture.wash(high_sky, backdrop())
  picture.wash(sky, picture.ridge(130.0, 110.0, 14.0, wavelength: 190.0).land())
  picture.wash(low_sky, picture.ridge(250.0, 265.0, 14.0, wavelength: 170.0).land())
}

// A row of puffs that all rest on one flat base.
pub fn cloud(edit picture: Sketch, at: Point, size: F64) {
  (x, base) = at
  var puffs = paths.rectangle(x - 1.15 * size, base - 0.3 * size, x + 1.15 * size, base)
  for (across, girth) in [
    (-1.15, 0.2), (-0.78, 0.33), (-0.25, 0.52), (0.35, 0.42), (0.82, 0.3), (1.15, 0.18),
  ] {
    radius = girth * size * picture.pick(0.9, 1.15)
    puffs += circle((x + across * size, base - radius), radius)
  }

  picture.shape(white, puffs)
  picture.wash(shaded_white, ellipse((x + 0.15 * size, base - 0.08 * size), size, 0.08 * size))
}

pub fn pine(
  edit picture: Sketch,
  at: Point,
  size: F64,
  lit: Shade = evergreen,
  shadow: Shade = deep_green,
) {
  picture.shape(
    wood,
    polygon(placed([(-0.025, 0.0), (-0.02, -0.2), (0.02, -0.2), (0.025, 0.0)], at, size)),
  )
  for tier in 0..5 {
    base = -0.1 - 0.16 * F64(tier)
    spread = 0.24 - 0.04 * F64(tier)
    top = (0.0, base - 0.3)
    shaded_side = [top, (spread, base - 0.02), (spread / 2.0, base - 0.015), (0.015, base + 0.015)]
    lit_side = [(-spread / 2.0, base - 0.015), (-spread, base - 0.02)]
    picture.shape(lit, polygon(placed(shaded_side[..] + lit_side, at, size)))
    picture.wash(shadow, polygon(placed(shaded_side, at, size)))
  }
}

pub fn house(edit picture: Sketch, at: Point, size: F64, walls: Shade, roof: Shade) {
  parts: List<(Shade, List<Point>)> = [
    (walls, [(0.45, -0.8), (0.45, -1.08), (0.58, -1.08), (0.58, -0.8)]),
    (walls, [(-0.1, 0.0), (-0.1, -0.55), (0.9, -0.55), (0.9, -0.03)]),
    (walls, [(-0.85, -0.02), (-0.85, -0.52), (-0.48, -0.92), (-0.1, -0.52), (-0.1, 0.0)]),
    (roof, [(-0.48, -0.95), (0.62, -0.93), (1.0, -0.5), (-0.06, -0.48)]),
    (roof, [(-0.48, -0.95), (-0.45, -0.9), (-0.88, -0.46), (-0.93, -0.49)]),
    (wood, [(-0.58, -0.01), (-0.58, -0.38), (-0.38, -0.38), (-0.38, -0.01)]),
    (white, [(0.08, -0.18), (0.08, -0.38), (0.28, -0.38), (0.28, -0.18)]),
    (white, [(0.5, -0.19), (0.5, -0.39), (0.7, -0.39), (0.7, -0.19)]),
  ]

  for (shade, corners) in parts { picture.shape(shade, polygon(placed(corners, at, size))) }
}

pub fn sailboat(edit picture: Sketch, at: Point, size: F64) {
  picture.shape(white, polygon(placed([(0.0, -0.2), (0.0, -1.25), (0.55, -0.2)], at, size)))
  picture.shape(white, polygon(placed([(-0.07, -0.2), (-0.07, -1.05), (-0.48, -0.2)], at, size)))
  picture.shape(
    red,
    polygon(placed([(-0.6, -0.15), (0.62, -0.15), (0.48, 0.03), (-0.4, 0.03)], at, size)),
  )
}

pub fn flower(edit picture: Sketch, at: Point, size: F64, petals: Shade, heart: Shade) {
  turn = picture.pick(0.0, 6.0)
  picture.shape(
    petals,
    paths.radial(at, 40, angle => size * (0.7 + 0.3 * (2.5 * angle + turn).cos().abs())),
  )
  picture.wash(heart, circle(at, 0.28 * size))
}

// Glints on water between two heights, which get longer as they come nearer.
pub fn ripples(edit picture: Sketch, shade: Shade, top: F64, bottom: F64) {
  for row in 0..26 {
    nearness = F64(row) / 26.0
    at = (picture.pick(0.0, F64(sketch.width)), top + (bottom - top) * nearness)
    picture.wash(
      shade,
      ellipse(at, picture.pick(25.0, 50.0) * (1.0 + nearness), 1.2 + 1.5 * nearness),
    )
  }
}
