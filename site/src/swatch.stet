// The swatch that's adjusted to match a ghost.
import ./color { Rgb, Tint }

// A screen can show every hue up to this strength at the blank screen's lightness.
pub const strongest = 120.0

// The swatch takes this long to move by one step of tint.
const ms_per_step = 3

// The eight-sided region round the tints of that strength. A glide can bend outside their circle,
// but not outside this. It's checked whenever the swatch is aimed.
type Pale = Tint where it.a.abs() <= 120 and it.b.abs() <= 120 and it.a.abs() + it.b.abs() <= 170

// What's shown glides after the aim, so that shaking the pointer can't make it flicker. `exact` is
// the aim before it's rounded, so that small nudges add up.
pub type Swatch {
  pub readonly aim: Pale = color.no_tint,
  pub readonly shown: Tint = color.no_tint,
  exact: (F64, F64) = (0.0, 0.0),
}
  claim @shown.a.abs() <= 120 and @shown.b.abs() <= 120 and @shown.a.abs() + @shown.b.abs() <= 170
  claim every method except [glide] { @shown == old @shown }

pub fn Swatch.new() -> Swatch { Swatch {} }

// A tint that's too strong keeps its hue, and is weakened.
pub fn Swatch.aim_at(edit self, a: F64, b: F64) {
  claim @shown == old @shown

  // A pad that has no width gives no number.
  if not (a.is_finite() and b.is_finite()) { return }
  scale = strongest / max(a.hypot(b), strongest)
  @exact = (a * scale, b * scale)
  @aim = Tint.rounded(@exact.0, @exact.1)
}

pub fn Swatch.nudge(edit self, a: F64, b: F64) { @aim_at(@exact.0 + a, @exact.1 + b) }

pub fn Swatch.glide(edit self, ms: u8) {
  claim @aim == old @aim

  // Each way, it moves by one step in 3 ms, rounded up, or else by all that was left.
  claim (@shown.a - old @shown.a).abs() * 3 < ms + 3
  claim (@shown.b - old @shown.b).abs() * 3 < ms + 3
  claim (@aim.a - @shown.a).abs() * 3 <= max(0, (@aim.a - old @shown.a).abs() * 3 - ms)
  claim (@aim.b - @shown.b).abs() * 3 <= max(0, (@aim.b - old @shown.b).abs() * 3 - ms)

  steps = Int(ms).ceil_div(ms_per_step)
  @shown = Tint {
    a: @aim.a.clamp(@shown.a - steps, @shown.a + steps),
    b: @aim.b.clamp(@shown.b - steps, @shown.b + steps),
  }
}

pub fn Swatch.chosen(self) -> Rgb { @aim.on_field() }
