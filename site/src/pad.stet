// The disc of pale colors on which the swatch is chosen.
import browser
import math { tau }
import ./canvas { Canvas }
import ./color { Tint }
import ./drags { drags }
import ./drawing { Drawing, Line, Mark }
import ./focus
import ./paths
import ./sitting
import ./swatch { strongest }

const hue_count = 48
const ring_count = 10

pub view Pad() {
  live dragging = drags()
  live disc = disc_drawing()

  <div
    class="pad"
    on.mount={focus.return_on_drag(element)}
    on.pointerdown={if @dragging.begin(event) { pick(event) }}
    on.pointermove={if @dragging.follow(event) is not none { pick(event) }}
  >
    <Canvas drawing={@disc} aria-label="Swatch colors"/>
    <div
      class="puck"
      style.left="{50.0 + 50.0 * F64(sitting.swatch_aim.a) / strongest}%"
      style.top="{50.0 - 50.0 * F64(sitting.swatch_aim.b) / strongest}%"
    ></div>
  </div>
}

fn pick(event: PointerEvent) {
  scale = 2.0 * strongest / event.width
  sitting.aim_swatch(event.x * scale - strongest, strongest - event.y * scale)
}

// Wedges are laid from the rim inward, so each ring covers the middle of the one before.
fn disc_drawing() -> Drawing {
  center = (strongest, strongest)
  step = tau / F64(hue_count)
  var marks = List<Mark>()
  for ring in reverse 0..ring_count {
    radius = (strongest - 1.0) * F64(ring + 1) / F64(ring_count)
    for wedge in 0..hue_count {
      hue = step * F64(wedge)
      fill = Tint.polar(hue, strongest * (F64(ring) + 0.5) / F64(ring_count)).on_field()
      corners = [-0.5, 0.5].map(side => paths.around(center, hue + side * step, radius))

      // The line fills the seams between wedges.
      marks.push(Mark {
        path: paths.polygon(corners + [center]),
        fill,
        line: Line { color: fill, width: 2.0 },
      })
    }
  }

  side = (2.0 * strongest).to_int_clamped()
  Drawing { width: side, height: side, marks }
}
