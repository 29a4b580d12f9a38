// A picture as plain data, so that it can be worked out and tested without a canvas.
import ./color { Rgb }

pub data Line { color: Rgb, width: F64 }

// `path` is in SVG's path language.
pub data Mark { path: Text, fill: Rgb? = none, line: Line? = none }

// Later marks cover earlier ones.
pub data Drawing { width: Int, height: Int, marks: List<Mark> }
