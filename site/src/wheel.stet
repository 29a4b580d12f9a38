// Draws what has been learned: a ring of colors, with each one's ghost just inside it.
import math { tau }
import ./color { Rgb, Tint }
import ./drawing { Drawing, Line, Mark }
import ./eyes { Match }
import ./paths { Point, around, circle }
import ./verdicts

const side = 400
const center = (200.0, 200.0)
const hue_count = 72
const ring_strength = 120.0
const ink = Line { color: color.hex(0x333333), width: 3.0 }

pub fn draw(matches: [Match]) -> Drawing {
  viewer = verdicts.learned_eyes(matches)
  var marks: List<Mark> = [Mark { path: circle(center, 198.0), fill: color.neutral }]
  for step in 0..hue_count {
    hue = tau * F64(step) / F64(hue_count)
    paint = Tint.polar(hue, ring_strength).on_field()
    marks.push(segment(hue, 148.0, 198.0, paint))
    marks.push(segment(hue, 72.0, 142.0, viewer.ghost_of(paint).on_field()))
  }

  // The squares are larger and go underneath, so that a color's other matches can't hide them.
  for i, verdict in verdicts.judge(matches) {
    if verdict == :doubtful { marks.extend(pins(matches[i], square_dot)) }
  }

  for matched in verdicts.counted(matches) { marks.extend(pins(matched, round_dot)) }
  Drawing { width: side, height: side, marks }
}

// The line fills the seams between segments.
fn segment(hue: F64, inner: F64, outer: F64, fill: Rgb) -> Mark {
  half = tau / F64(hue_count) / 2.0
  corners = [(-half, inner), (-half, outer), (half, outer), (half, inner)].map(
    ((turn, radius)) => around(center, hue + turn, radius)
  )
  Mark { path: paths.polygon(corners), fill, line: Line { color: fill, width: 1.5 } }
}

// A match is two joined dots, in the color that was stared at and in its ghost.
fn pins(matched: Match, dot: fn(Point) -> Text) -> List<Mark> {
  hue = matched.stared_at.tint().hue()
  outer = around(center, hue, 173.0)
  inner = around(center, hue, 107.0)
  [
    Mark { path: paths.line([outer, inner]), line: Line { ..ink, width: 1.5 } },
    Mark { path: dot(outer), fill: matched.stared_at, line: ink },
    Mark { path: dot(inner), fill: matched.ghost, line: ink },
  ]
}

fn round_dot(at: Point) -> Text { circle(at, 13.0) }

fn square_dot(at: Point) -> Text {
  paths.rectangle(at.0 - 16.0, at.1 - 16.0, at.0 + 16.0, at.1 + 16.0)
}
