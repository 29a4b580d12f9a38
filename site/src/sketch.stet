// A landscape before it has colors: flat pieces, each of which names the shade that it should be.
import random
import ./paints { Shade }
import ./paths { Point }

pub const width = 1200
pub const height = 800

pub data Piece { shade: Shade, path: Text, is_outlined: Bool }

pub type Sketch { pub readonly pieces: List<Piece> = [], chance: random.Rng }

pub fn Sketch.new(seed: Int) -> Sketch { Sketch { chance: random.new(seed) } }

pub fn Sketch.shape(edit self, shade: Shade, path: Str) {
  @pieces.push(Piece { shade, path, is_outlined: true })
}

// A wash has no outline.
pub fn Sketch.wash(edit self, shade: Shade, path: Str) {
  @pieces.push(Piece { shade, path, is_outlined: false })
}

pub fn Sketch.pick(edit self, low: F64, high: F64) -> F64 { low + (high - low) * @chance.float() }

pub fn Sketch.near(edit self, point: Point, spread: F64) -> Point {
  (point.0 + @pick(-spread, spread), point.1 + @pick(-spread, spread) / 2.0)
}

// Each shade once, from the back of the picture to the front.
pub fn Sketch.shades(self) -> List<Shade> {
  claim every piece in @pieces { result.has(piece.shade) }

  var shades = List<Shade>()
  for piece in @pieces {
    if not shades.has(piece.shade) { shades.push(piece.shade) }
  }

  shades
}

// A rolling line across the picture, which slopes from one height at the left to another.
pub data Ridge { left: F64, right: F64, swell: F64, wavelength: F64, phase: F64 }

pub fn Sketch.ridge(
  edit self,
  left: F64,
  right: F64,
  swell: F64,
  wavelength: F64 = 130.0,
) -> Ridge {
  Ridge { left, right, swell, wavelength, phase: @pick(0.0, 100.0) }
}

// The point on the ridge at `x`, or one that's `depth` below it.
pub fn Ridge.at(self, x: F64, depth: F64 = 0.0) -> Point {
  angle = x / @wavelength + @phase
  wave = angle.sin() + 0.3 * (2.3 * angle).sin()
  (x, @left + (@right - @left) * x / F64(width) + @swell * wave + depth)
}

// All that lies below the ridge. It overhangs the picture, to keep its outline off the edges.
pub fn Ridge.land(self, depth: F64 = 0.0) -> Text {
  top = List.filled_by(width / 10 + 3, i => @at(10.0 * F64(i - 1), depth: depth))
  bottom = F64(height) + 200.0
  paths.polygon(top + [(F64(width) + 10.0, bottom), (-10.0, bottom)])
}
