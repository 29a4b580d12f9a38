// The one place where anything is put on a canvas.
import browser
import ./drawing { Drawing }

// A canvas has this many pixels for each unit of its drawing, to stay sharp on a dense screen.
const density = 2

pub view Canvas(drawing: Drawing, ...canvas) {
  var surface: HTMLCanvasElement? = none

  task repaint {
    restart on drawing, @surface

    paint(@surface else return, drawing)
  }

  <canvas role="img" on.mount={@surface = element} ...></canvas>
}

pub fn paint(surface: HTMLCanvasElement, drawing: Drawing) {
  // Setting the size also wipes the canvas.
  surface.width = drawing.width * density
  surface.height = drawing.height * density
  pen = surface.get_context("2d") else return
  pen.scale(density, density)
  pen.line_join = :round
  pen.line_cap = :round
  for mark in drawing.marks {
    path = Path2D(mark.path)

    // The line goes on first, so that a shape made of several parts gets just its outer edge.
    if mark.line is some(line) {
      pen.stroke_style = line.color.css()
      pen.line_width = line.width
      pen.stroke(path)
    }

    if mark.fill is some(fill) {
      pen.fill_style = fill.css()
      pen.fill(path)
    }
  }
}
