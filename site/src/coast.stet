// A lighthouse on a headland, as the sun goes down into the sea.
import ./color { hex }
import ./paints { Shade }
import ./paths { Point, circle, ellipse, placed, polygon }
import ./scenery { cloud, house }
import ./sketch { Sketch }

const dusk = Shade { name: "Dusk", wanted: hex(0x9aa9dc) }
const lilac = Shade { name: "Lilac sky", wanted: hex(0xc3b0da) }
const rose = Shade { name: "Rose sky", wanted: hex(0xe8b6c4) }
const peach = Shade { name: "Peach sky", wanted: hex(0xf7c8ac) }
const glow = Shade { name: "Glow", wanted: hex(0xfbdcae) }
const island = Shade { name: "Island", wanted: hex(0x8f84b0) }
const deep_sea = Shade { name: "Deep sea", wanted: hex(0x6a92c0) }
const sea = Shade { name: "Sea", wanted: hex(0x72aec8) }
const shallows = Shade { name: "Shallows", wanted: hex(0x92d0cc) }
const sand = Shade { name: "Sand", wanted: hex(0xe9d2ab) }
const cliff = Shade { name: "Cliff", wanted: hex(0xc29c84) }
const shaded_cliff = Shade { name: "Shaded cliff", wanted: hex(0x917277) }

const horizon = 440.0

pub fn draw(edit picture: Sketch) {
  sun_x = picture.pick(330.0, 470.0)
  sunset(edit picture, sun_x)
  water(edit picture, sun_x)
  beach(edit picture)
  headland(edit picture)
}

fn sunset(edit picture: Sketch, sun_x: F64) {
  picture.wash(dusk, scenery.backdrop())
  for (shade, radius) in [(lilac, 420.0), (rose, 330.0), (peach, 245.0), (glow, 165.0)] {
    picture.wash(shade, ellipse((sun_x, horizon), 2.1 * radius, radius))
  }

  picture.shape(scenery.sun, circle((sun_x, horizon - 25.0), 85.0))
  cloud(edit picture, picture.near((170.0, 160.0), 50.0), 78.0)
  cloud(edit picture, picture.near((680.0, 125.0), 60.0), 58.0)
  for i in 0..4 {
    gull(edit picture, picture.near((470.0 + 62.0 * F64(i), 250.0 - 14.0 * F64(i)), 30.0), 19.0)
  }

  skyline = [(-1.0, 0.05), (-0.55, -0.22), (-0.3, -0.18), (0.0, -0.36), (0.4, -0.15), (1.0, 0.05)]
  picture.shape(island, polygon(placed(skyline, (picture.pick(60.0, 110.0), horizon), 160.0)))
}

fn gull(edit picture: Sketch, at: Point, size: F64) {
  wings = [
    (-1.0, -0.1), (-0.45, -0.45), (0.0, -0.05), (0.45, -0.5), (1.0, -0.25), (0.48, -0.28),
    (0.0, 0.2), (-0.47, -0.23),
  ]
  picture.shape(scenery.white, polygon(placed(wings, at, size)))
}

fn water(edit picture: Sketch, sun_x: F64) {
  picture.shape(deep_sea, paths.rectangle(-10.0, horizon, 1210.0, 810.0))
  picture.wash(sea, picture.ridge(525.0, 510.0, 6.0, wavelength: 55.0).land())
  picture.wash(shallows, picture.ridge(615.0, 600.0, 9.0, wavelength: 70.0).land())
  scenery.ripples(edit picture, scenery.shaded_white, horizon + 10.0, 660.0)
  for row in 0..11 {
    down = F64(row)
    at = (sun_x + picture.pick(-18.0, 18.0), horizon + 9.0 + down * (11.0 + 0.5 * down))
    picture.wash(glow, ellipse(at, picture.pick(70.0, 100.0) - 5.5 * down, 3.5))
  }

  scenery.sailboat(edit picture, picture.near((170.0, 545.0), 40.0), 72.0)
}

fn beach(edit picture: Sketch) {
  picture.shape(scenery.white, picture.ridge(710.0, 645.0, 9.0, wavelength: 42.0).land())
  strand = picture.ridge(742.0, 672.0, 8.0, wavelength: 85.0)
  picture.shape(sand, strand.land())
  starfish = paths.radial(
    strand.at(picture.pick(420.0, 600.0), depth: 48.0),
    10,
    angle => 14.0 + 8.0 * (5.0 * angle).cos(),
  )
  picture.shape(scenery.red, starfish)
}

fn headland(edit picture: Sketch) {
  face = [(690.0, 690.0), (725.0, 600.0), (770.0, 560.0), (785.0, 470.0), (825.0, 405.0)].map(
    corner => picture.near(corner, 12.0)
  )
  picture.shape(cliff, polygon(face + [(1210.0, 380.0), (1210.0, 790.0), (960.0, 755.0)]))
  for (x, foot) in [(835.0, 690.0), (925.0, 630.0), (1020.0, 735.0), (1125.0, 680.0)] {
    gully = [(x + 10.0, 420.0), (x, 530.0), (x - 35.0, foot), (x + 28.0, 555.0), (x + 62.0, 420.0)]
    picture.wash(shaded_cliff, polygon(gully.map(corner => picture.near(corner, 9.0))))
  }

  turf = [
    (805.0, 420.0), (835.0, 385.0), (950.0, 362.0), (1210.0, 335.0), (1210.0, 490.0),
    (1120.0, 462.0), (1050.0, 474.0), (975.0, 444.0), (900.0, 450.0), (860.0, 428.0),
  ]
  picture.shape(scenery.grass, polygon(turf))
  lighthouse(edit picture, (925.0, 405.0), picture.pick(270.0, 310.0))
  house(edit picture, (1085.0, 412.0), 78.0, scenery.white, scenery.red)
  for (x, y, size) in [(655.0, 695.0, 42.0), (745.0, 735.0, 56.0), (870.0, 770.0, 36.0)] {
    rock = [(-1.0, 0.0), (-0.7, -0.6), (-0.1, -0.85), (0.6, -0.55), (1.0, 0.0), (0.1, 0.12)]
    picture.shape(shaded_cliff, polygon(placed(rock, picture.near((x, y), 12.0), size)))
  }
}

fn lighthouse(edit picture: Sketch, at: Point, size: F64) {
  for band in 0..5 {
    (low, high) = (0.15 * F64(band), 0.15 * F64(band + 1))
    (wide, narrow) = (0.135 - 0.08 * low, 0.135 - 0.08 * high)
    corners = [(-wide, -low), (-narrow, -high), (narrow, -high), (wide, -low)]
    picture.shape(
      if band % 2 == 0 { scenery.white } else { scenery.red },
      polygon(placed(corners, at, size)),
    )
  }

  parts: List<(Shade, List<Point>)> = [
    (scenery.sun, [(-0.06, -0.77), (-0.06, -0.89), (0.06, -0.89), (0.06, -0.77)]),
    (scenery.wood, [(-0.09, -0.75), (-0.11, -0.78), (0.11, -0.78), (0.09, -0.75)]),
    (scenery.red, [(-0.09, -0.89), (0.0, -0.98), (0.09, -0.89)]),
    (scenery.wood, [(-0.03, 0.0), (-0.03, -0.1), (0.03, -0.1), (0.03, 0.0)]),
  ]

  for (shade, corners) in parts { picture.shape(shade, polygon(placed(corners, at, size))) }
}
