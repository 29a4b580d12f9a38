// Builds outlines in SVG's path language, which a canvas can read too.
import math { tau }

pub type Point = (F64, F64)

fn written(point: Point) -> Text { "{point.0.to_fixed(1)} {point.1.to_fixed(1)}" }

pub fn line(points: [Point]) -> Text { "M" + points.map(written).join("L") }

pub fn polygon(points: [Point]) -> Text { line(points) + "Z" }

pub fn ellipse(center: Point, wide: F64, high: F64) -> Text {
  left = (center.0 - wide, center.1)
  right = (center.0 + wide, center.1)
  arc = "A{written((wide, high))} 0 0 1 "
  "M{written(left)}{arc}{written(right)}{arc}{written(left)}Z"
}

pub fn circle(center: Point, radius: F64) -> Text { ellipse(center, radius, radius) }

// The angle goes counterclockwise from the right, though y grows downward on a canvas.
pub fn around(center: Point, angle: F64, radius: F64) -> Point {
  (center.0 + radius * angle.cos(), center.1 - radius * angle.sin())
}

// A closed outline through `count` points, whose radius depends on the angle from straight up.
pub fn radial(center: Point, count: Size, radius_at: fn(F64) -> F64) -> Text {
  polygon(List.filled_by(count, i => {
    angle = tau * F64(i) / F64(count)
    around(center, angle + tau / 4.0, radius_at(angle))
  }))
}

// Scales a figure that was drawn about the origin, and moves it to `at`.
pub fn placed(points: [Point], at: Point, size: F64) -> List<Point> {
  points.map(((x, y)) => (at.0 + x * size, at.1 + y * size))
}

pub fn rectangle(left: F64, top: F64, right: F64, bottom: F64) -> Text {
  polygon([(left, top), (right, top), (right, bottom), (left, bottom)])
}

// The point that's this fraction of the way from one point to another.
pub fn between(from: Point, to: Point, fraction: F64) -> Point {
  (from.0 + (to.0 - from.0) * fraction, from.1 + (to.1 - from.1) * fraction)
}
