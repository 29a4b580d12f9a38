// Saves a landscape as a picture to keep.
import browser
import widgets/toasts
import ./canvas
import ./color { hex }
import ./drawing { Drawing, Line, Mark }
import ./paths

const pixels_wide = 2400

// The dot is in the same place in every look, so the painted and gray ones work as a slide show.
fn with_dot(picture: Drawing) -> Drawing {
  center = (F64(picture.width) / 2.0, F64(picture.height) / 2.0)
  dot = Mark {
    path: paths.circle(center, 6.0),
    fill: hex(0x111111),
    line: Line { color: hex(0xffffff), width: 4.0 },
  }

  Drawing { ..picture, marks: picture.marks + [dot] }
}

pub action save(picture: Drawing, name: Text) {
  skip if running

  surface = document.create_element("canvas")
  is_painted = canvas.paint(surface, with_dot(picture), pixels_wide)
  if is_painted and await surface.blob("image/png") is some(blob) {
    Files.download(File([blob], "{name}.png", type: "image/png"))
  } else {
    toasts.show("This browser couldn't make the picture.", kind: :error)
  }
}
