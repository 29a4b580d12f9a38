// The swatch that's adjusted to match a ghost.
import ./color { Rgb, Tint }

// A screen can show every hue up to this strength at the blank screen's lightness.
pub const strongest = 120.0

// The swatch takes this long to move by one step of tint.
const ms_per_step = 3

// What's shown glides after the aim, so that shaking the pointer can't make it flicker.
pub type Swatch { pub readonly aim: Tint = color.no_tint, pub readonly shown: Tint = color.no_tint }

pub fn Swatch.new() -> Swatch { Swatch {} }

// A tint that's too strong keeps its hue, and is weakened.
pub fn Swatch.aim_at(edit self, a: F64, b: F64) {
  claim @shown == old @shown

  scale = strongest / max(a.hypot(b), strongest)
  @aim = Tint.rounded(a * scale, b * scale)
}

pub fn Swatch.glide(edit self, ms: u8) {
  claim @aim == old @aim
  claim (@shown.a - old @shown.a).abs() * ms_per_step < ms + ms_per_step
  claim (@shown.b - old @shown.b).abs() * ms_per_step < ms + ms_per_step

  steps = Int(ms).ceil_div(ms_per_step)
  @shown = Tint {
    a: @aim.a.clamp(@shown.a - steps, @shown.a + steps),
    b: @aim.b.clamp(@shown.b - steps, @shown.b + steps),
  }
}

pub fn Swatch.chosen(self) -> Rgb { @aim.on_field() }
