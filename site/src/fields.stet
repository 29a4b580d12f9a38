// A farmhouse among cypresses, above wheat, lavender and poppies.
import ./color { hex }
import ./paints { Shade }
import ./paths { Point, circle, ellipse, placed, polygon }
import ./scenery { cloud, flower, house }
import ./sketch { Ridge, Sketch }

const far_hills = Shade { name: "Far hills", wanted: hex(0x9aa8cc) }
const near_hills = Shade { name: "Near hills", wanted: hex(0x8db3a6) }
const wheat = Shade { name: "Wheat", wanted: hex(0xebd59a) }
const straw = Shade { name: "Straw", wanted: hex(0xd4b57c) }
const lavender = Shade { name: "Lavender", wanted: hex(0xa994d4) }
const shaded_lavender = Shade { name: "Shaded lavender", wanted: hex(0x8878b8) }
const stucco = Shade { name: "Stucco", wanted: hex(0xf0d9bd) }

pub fn draw(edit picture: Sketch) {
  scenery.day_sky(edit picture)
  picture.shape(scenery.sun, circle(picture.near((990.0, 125.0), 50.0), 62.0))
  cloud(edit picture, picture.near((200.0, 140.0), 60.0), 90.0)
  cloud(edit picture, picture.near((610.0, 115.0), 60.0), 55.0)
  cloud(edit picture, picture.near((860.0, 220.0), 50.0), 62.0)
  picture.shape(far_hills, picture.ridge(290.0, 275.0, 26.0, wavelength: 105.0).land())
  picture.shape(near_hills, picture.ridge(365.0, 315.0, 18.0).land())
  farm(edit picture)
  wheat_field(edit picture)
  lavender_rows(edit picture)
  poppies(edit picture)
}

fn farm(edit picture: Sketch) {
  hill = picture.ridge(330.0, 440.0, 12.0, wavelength: 170.0)
  picture.shape(scenery.meadow, hill.land())
  for (x, size) in [(110.0, 165.0), (165.0, 200.0), (440.0, 150.0)] {
    cypress(edit picture, hill.at(x, depth: 35.0), size * picture.pick(0.9, 1.1))
  }

  house(edit picture, hill.at(295.0, depth: 38.0), 100.0, stucco, scenery.red)
  for i in 0..7 {
    cypress(edit picture, hill.at(680.0 + 62.0 * F64(i), depth: 14.0), picture.pick(65.0, 90.0))
  }
}

fn cypress(edit picture: Sketch, at: Point, size: F64) {
  right = List.filled_by(21, i => {
    down = F64(i) / 20.0
    (0.115 * (2.8 * down.pow(1.15)).sin(), down - 1.0)
  })

  left = right.reversed().map(((x, y)) => (-x, y))
  picture.shape(scenery.evergreen, polygon(placed(right + left, at, size)))
  picture.wash(scenery.deep_green, polygon(placed(right + [(0.01, 0.0)], at, size)))
}

fn wheat_field(edit picture: Sketch) {
  field = picture.ridge(470.0, 445.0, 12.0, wavelength: 160.0)
  picture.shape(wheat, field.land())
  for depth in [22.0, 52.0, 90.0, 138.0] {
    picture.wash(straw, field.land(depth: depth))
    picture.wash(wheat, field.land(depth: depth * 1.06 + 2.0))
  }

  for (x, depth, size) in [(790.0, 32.0, 17.0), (1090.0, 48.0, 21.0), (940.0, 85.0, 28.0)] {
    bale(edit picture, picture.near(field.at(x, depth: depth), 20.0), size)
  }
}

fn bale(edit picture: Sketch, at: Point, radius: F64) {
  (x, y) = (at.0, at.1 - radius)
  side = paths.rectangle(x, y - radius, x + radius, y + radius)
  picture.shape(straw, side + ellipse((x + radius, y), 0.8 * radius, radius))
  for ring in [1.0, 0.6, 0.25] {
    picture.shape(wheat, ellipse((x, y), 0.8 * ring * radius, ring * radius))
  }
}

fn lavender_rows(edit picture: Sketch) {
  edge = picture.ridge(505.0, 620.0, 8.0, wavelength: 200.0)
  picture.shape(scenery.meadow, edge.land())
  for row in -7..=7 { lavender_row(edit picture, edge, F64(row)) }
}

// The rows fan out toward the viewer, and their bushes grow.
fn lavender_row(edit picture: Sketch, edge: Ridge, row: F64) {
  far = edge.at(600.0 + 84.0 * row, depth: 6.0)
  close = (600.0 + 235.0 * row, 860.0)
  var bushes = "", tops = ""
  for step in 0..22 {
    nearness = (F64(step) / 21.0).pow(1.5)
    (x, y) = picture.near(paths.between(far, close, nearness), 4.0)
    radius = 27.0 + 56.0 * nearness
    bushes += ellipse((x, y), radius, 0.5 * radius)
    tops += ellipse((x - 0.15 * radius, y - 0.12 * radius), 0.7 * radius, 0.35 * radius)
  }

  picture.shape(shaded_lavender, bushes)
  picture.wash(lavender, tops)
}

fn poppies(edit picture: Sketch) {
  verge = picture.ridge(745.0, 700.0, 12.0)
  picture.shape(scenery.grass, verge.land())
  for i in 0..27 {
    (x, y) = verge.at(20.0 + 45.0 * F64(i), depth: picture.pick(-25.0, 55.0))
    picture.wash(scenery.deep_green, polygon([(x - 1.5, y), (x + 1.5, y), (x + 4.0, y + 70.0)]))
    flower(edit picture, (x, y), picture.pick(13.0, 21.0), scenery.red, scenery.wood)
  }
}
