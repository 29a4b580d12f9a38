// What a trial draws: the patch on the left of the dot, and the swatch on its right.
import math { pi, tau }
import ./color { Rgb }
import ./drawing { Drawing, Line, Mark }
import ./paths { Point }
import ./trials { Patch, Shape }

const width = 900
const height = 400
const patch_center = (265.0, 200.0)
const swatch_center = (635.0, 200.0)
const size = 150.0

// A ghost is much easier to see inside an outline.
const outline = Line { color: color.hex(0x555555), width: 3.0 }

pub fn blank() -> Drawing { Drawing { width, height, marks: [] } }

pub fn stare(patch: Patch) -> Drawing {
  Drawing {
    width,
    height,
    marks: [Mark { path: path_of(patch.shape, patch_center), fill: patch.color }],
  }
}

// The swatch is where nothing was stared at, so no ghost lies over it.
pub fn comparison(shape: Shape, swatch: Rgb) -> Drawing {
  marks = [
    Mark { path: path_of(shape, patch_center), fill: color.neutral, line: outline },
    Mark { path: path_of(shape, swatch_center), fill: swatch, line: outline },
  ]

  Drawing { width, height, marks }
}

fn path_of(shape: Shape, center: Point) -> Text {
  match shape {
    :star => paths.radial(center, 10, angle => size * (0.84 + 0.24 * (5.0 * angle).cos()))
    :flower => paths.radial(center, 180, angle => size * (0.66 + 0.34 * (3.0 * angle).cos().abs()))
    :gem => paths.radial(center, 6, _ => size)
    :heart => traced(center, heart_at)
    :drop => traced(center, drop_at)
    :leaf => traced(center, leaf_at)
  }
}

// Follows a curve of about unit size once round.
fn traced(center: Point, point_at: fn(F64) -> Point) -> Text {
  points = List.filled_by(120, i => point_at(tau * F64(i) / 120.0))
  paths.polygon(paths.placed(points, center, size))
}

fn heart_at(t: F64) -> Point {
  rise = 13.0 * t.cos() - 5.0 * (2.0 * t).cos() - 2.0 * (3.0 * t).cos() - (4.0 * t).cos()
  (t.sin().powi(3), -(rise + 2.0) / 16.0)
}

fn drop_at(t: F64) -> Point { (1.05 * t.sin() * (t / 2.0).sin(), -1.1 * t.cos()) }

fn leaf_at(t: F64) -> Point {
  along = t / pi - 1.0
  (length, breadth) = (1.7 * along.abs() - 0.85, 0.45 * (pi * along).sin())
  (length + breadth, breadth - length)
}
