// A red cabin by a lake, under snowy peaks.
import ./color { hex }
import ./paints { Shade }
import ./paths { Point, between, circle, polygon }
import ./scenery { cloud, flower, house, pine }
import ./sketch { Sketch }

const granite = Shade { name: "Granite", wanted: hex(0xc4b0a2) }
const shaded_rock = Shade { name: "Shaded rock", wanted: hex(0x8c90b2) }
const water = Shade { name: "Lake", wanted: hex(0x7fbccb) }
const reflection = Shade { name: "Reflection", wanted: hex(0x69a5b8) }
const larch = Shade { name: "Larch", wanted: hex(0xe3bf72) }
const shaded_larch = Shade { name: "Shaded larch", wanted: hex(0xc4955a) }

const shore = 490.0

pub fn draw(edit picture: Sketch) {
  scenery.day_sky(edit picture)
  picture.shape(scenery.sun, circle(picture.near((170.0, 115.0), 40.0), 52.0))
  cloud(edit picture, picture.near((390.0, 150.0), 50.0), 66.0)
  cloud(edit picture, picture.near((1010.0, 135.0), 60.0), 80.0)

  summits = [(110.0, 265.0), (1110.0, 245.0), (880.0, 185.0), (350.0, 225.0), (620.0, 120.0)].map(
    summit => picture.near(summit, 50.0)
  )
  for summit in summits { mountain(edit picture, summit) }
  far_shore(edit picture)
  lake(edit picture, summits)
  near_shore(edit picture)
}

// The light comes from the left, so all that's right of a peak's spine is in shadow.
fn mountain(edit picture: Sketch, summit: Point) {
  rise = shore - summit.1
  left = crag(edit picture, summit, (summit.0 - 1.05 * rise, shore))
  spine = crag(edit picture, summit, (summit.0 + 0.15 * rise, shore))
  right = crag(edit picture, summit, (summit.0 + 1.05 * rise, shore))
  picture.shape(granite, polygon(left.reversed() + right))
  picture.wash(shaded_rock, polygon(spine.reversed() + right))
  picture.wash(scenery.white, snow(edit picture, left[..4], spine[..5]))
  picture.wash(scenery.shaded_white, snow(edit picture, right[..4], spine[..5]))
}

// A jagged line of ten points, down from a summit.
fn crag(edit picture: Sketch, summit: Point, foot: Point) -> List<Point> {
  [summit] + List.filled_by(9, i => picture.near(between(summit, foot, F64(i + 1) / 9.0), 15.0))
}

// The snow between two crags, with a ragged hem.
fn snow(edit picture: Sketch, edge: [Point], spine: [Point]) -> Text {
  hem = List.filled_by(5, i => {
    (x, y) = between(edge[edge.size - 1], spine[spine.size - 1], F64(i + 1) / 6.0)
    (x, y + picture.pick(4.0, 20.0) * (if i % 2 == 0 { -1.0 } else { 1.0 }))
  })

  polygon(edge + hem + spine.reversed())
}

fn far_shore(edit picture: Sketch) {
  picture.shape(scenery.meadow, picture.ridge(405.0, 440.0, 18.0).land())
  forest = picture.ridge(472.0, 462.0, 10.0, wavelength: 90.0)
  treetops = List.filled_by(175, i => {
    forest.at(7.0 * F64(i - 1), depth: if i % 2 == 0 { 0.0 } else { -picture.pick(12.0, 30.0) })
  })

  picture.shape(scenery.evergreen, polygon(treetops + [(1220.0, 600.0), (-10.0, 600.0)]))
}

fn lake(edit picture: Sketch, summits: [Point]) {
  picture.shape(water, paths.rectangle(-10.0, shore, 1210.0, 810.0))
  for (x, y) in summits {
    rise = shore - y
    picture.wash(reflection, polygon([
      (x - rise, shore),
      (x + rise, shore),
      (x, shore + 0.45 * rise),
    ]))
  }

  scenery.ripples(edit picture, scenery.low_sky, shore + 10.0, 700.0)
  scenery.sailboat(edit picture, picture.near((540.0, 585.0), 60.0), 58.0)
}

fn near_shore(edit picture: Sketch) {
  bank = picture.ridge(830.0, 570.0, 10.0)
  picture.shape(scenery.meadow, bank.land())
  for (x, size) in [(1150.0, 250.0), (1060.0, 190.0)] {
    pine(
      edit picture,
      bank.at(x, depth: 35.0),
      size * picture.pick(0.9, 1.1),
      lit: larch,
      shadow: shaded_larch,
    )
  }

  house(edit picture, bank.at(920.0, depth: 52.0), 105.0, scenery.red, shaded_rock)
  slope = picture.ridge(655.0, 790.0, 12.0)
  picture.shape(scenery.grass, slope.land())
  for (x, size) in [(265.0, 210.0), (55.0, 400.0), (165.0, 300.0)] {
    pine(edit picture, slope.at(x, depth: 45.0), size * picture.pick(0.9, 1.1))
  }

  for i in 0..16 {
    at = slope.at(300.0 + 36.0 * F64(i), depth: picture.pick(22.0, 90.0))
    flower(edit picture, at, picture.pick(7.0, 11.0), scenery.white, larch)
  }
}
