// The one place where anything is put on a canvas.
import browser
import ./drawing { Drawing }

// Two pixels for each unit of a drawing keep it sharp on a dense screen.
const full_density = 2.0

pub view Canvas(drawing: Drawing, density: F64 = full_density, ...canvas) {
  var surface: HTMLCanvasElement? = none

  task repaint {
    restart on drawing, @surface

    paint(@surface else return, drawing, density: density)
  }

  <canvas role="img" on.mount={@surface = element} ...></canvas>
}

pub fn paint(surface: HTMLCanvasElement, drawing: Drawing, density: F64 = full_density) {
  // Setting the size also wipes the canvas.
  surface.width = F64(drawing.width) * density
  surface.height = F64(drawing.height) * density
  pen = surface.get_context("2d") else return
  pen.scale(density, density)
  pen.line_join = :round
  pen.line_cap = :round
  for mark in drawing.marks {
    path = Path2D(mark.path)

    // The line goes on first, so that a shape made of several parts gets just its outer edge.
    if mark.line is some(line) {
      pen.stroke_style = line.color.css()
      pen.line_width = line.width
      pen.stroke(path)
    }

    if mark.fill is some(fill) {
      pen.fill_style = fill.css()
      pen.fill(path)
    }
  }
}
