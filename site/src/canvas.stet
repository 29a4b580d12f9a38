// The one place where anything is put on a canvas.
import browser
import ./drawing { Drawing }

// Its width is set by CSS, and it has as many pixels as that calls for. `on.measure` hears how
// many of the screen's pixels it covers, across. `on.show` hears whether the drawing is on it.
pub view Canvas(drawing: Drawing, on.measure: Size, on.show: Bool, ...canvas) {
  var surface: HTMLCanvasElement? = none
  var pixels_wide = 0

  fn measure(element: HTMLCanvasElement) {
    width = F64(element.client_width) * window.device_pixel_ratio
    @pixels_wide = width.to_int_clamped()

    // A pinch magnifies the pixels that it has.
    on.measure((width * (window.visual_viewport?.scale else 1.0)).to_int_clamped())
  }

  fn repaint() { on.show(paint(@surface else return, drawing, @pixels_wide)) }

  fn attach(element: HTMLCanvasElement) {
    @surface = element
    measure(element)
    ResizeObserver(_ => measure(element)).observe(element)

    // Zooming can change its size on the screen, and leave its size in CSS as it was.
    window.on_resize(_ => measure(element))
    if window.visual_viewport is some(viewport) { viewport.on_resize(_ => measure(element)) }

    // A restart of the browser's graphics takes the canvas away, and gives it back blank.
    element.on_contextlost(_ => on.show(false))
    element.on_contextrestored(_ => repaint())
  }

  task keep_painted {
    restart on drawing, @surface, @pixels_wide

    repaint()
  }

  <canvas
    role="img"
    style.aspect-ratio={F64(drawing.width) / F64(drawing.height)}
    on.mount={attach(element)}
    ...
  ></canvas>
}

// Returns false if the browser can't draw just now.
pub fn paint(surface: HTMLCanvasElement, drawing: Drawing, pixels_wide: Int) -> Bool {
  scale = F64(pixels_wide) / F64(drawing.width)

  // Setting the size also wipes the canvas.
  surface.width = pixels_wide
  surface.height = pixels_wide * drawing.height / drawing.width
  pen = surface.get_context("2d") else return false
  pen.scale(scale, scale)
  pen.line_join = :round
  pen.line_cap = :round
  for mark in drawing.marks {
    path = Path2D(mark.path)

    // The line goes on first, so that a shape made of several parts gets just its outer edge.
    if mark.line is some(line) {
      pen.stroke_style = line.color.css()
      pen.line_width = line.width
      pen.stroke(path)
    }

    if mark.fill is some(fill) {
      pen.fill_style = fill.css()
      pen.fill(path)
    }
  }

  not (pen.supports("isContextLost") and pen.is_context_lost())
}
