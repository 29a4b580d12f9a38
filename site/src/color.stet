// Colors as a screen shows them, and their tints as an eye sees them.
import colors
import json { Json }

// Every Rgb can be displayed, since it's just the three bytes that a screen is sent.
pub data Rgb { red: u8, green: u8, blue: u8 }
pub Rgb is Json

// A color apart from its lightness, in thousandths of Oklab's units. `a` runs from green to red,
// and `b` from blue to yellow. They're whole numbers so that distances compare exactly.
pub data Tint { a: Axis, b: Axis }
pub type Axis = Int where -1000 <= it <= 1000

pub const no_tint = Tint { a: 0, b: 0 }

// The Oklab lightness of the blank screen. All that's stared at is this light too, so the ghost
// that it leaves is one of color alone. Every hue can still be vivid at this level.
pub const field_lightness = 0.75

pub const neutral = Rgb { red: 174, green: 174, blue: 174 }

// Makes a color from a number such as 0xff8800.
pub fn hex(value: u32) -> Rgb {
  Rgb { red: u8.wrap(value >> 16), green: u8.wrap(value >> 8), blue: u8.wrap(value) }
}

pub fn Rgb.css(self) -> Text { "#{@red.hex(2)}{@green.hex(2)}{@blue.hex(2)}" }

pub fn Rgb.to_color(self) -> colors.Color { colors.rgb(@red, @green, @blue) }

pub fn Rgb.lightness(self) -> F64 { @to_color().to_oklab().0 }

// The tint that this color would have if it were lit more or less, until it was as light as the
// blank screen. A ghost acts like a colored filter, so this is the ghost that turns gray into it.
pub fn Rgb.tint(self) -> Tint {
  (lightness, a, b) = @to_color().to_oklab()
  if lightness <= 0.0 { return no_tint }
  scale = 1000.0 * field_lightness / lightness
  Tint.rounded(a * scale, b * scale)
}

// The gray that's as light as this color.
pub fn Rgb.gray(self) -> Rgb {
  claim result.red == result.green and result.green == result.blue

  // The channels can round different ways, so one of them stands for all three.
  level = no_tint.over(@lightness()).green
  Rgb { red: level, green: level, blue: level }
}

pub fn Tint.rounded(a: F64, b: F64) -> Tint {
  Tint { a: a.round().to_int_clamped(-1000, 1000), b: b.round().to_int_clamped(-1000, 1000) }
}

// `hue` is in radians.
pub fn Tint.polar(hue: F64, strength: F64) -> Tint {
  Tint.rounded(strength * hue.cos(), strength * hue.sin())
}

pub fn Tint.hue(self) -> F64 { F64(@b).atan2(F64(@a)) }

pub fn Tint.strength(self) -> F64 { F64(@a).hypot(F64(@b)) }

pub fn Tint.squared_distance(self, other: Tint) -> Int {
  (@a - other.a) * (@a - other.a) + (@b - other.b) * (@b - other.b)
}

// How a gray of this lightness looks through the tint. A channel that a screen can't show is
// clipped.
pub fn Tint.over(self, lightness: F64) -> Rgb {
  scale = lightness / field_lightness / 1000.0
  mixed = colors.oklab(lightness, F64(@a) * scale, F64(@b) * scale)
  Rgb { red: mixed.red(), green: mixed.green(), blue: mixed.blue() }
}

// How the blank screen looks through the tint.
pub fn Tint.on_field(self) -> Rgb { @over(field_lightness) }

// Whether a screen can show the tint at the blank screen's lightness, give or take rounding.
pub fn Tint.is_displayable(self) -> Bool { @on_field().tint().squared_distance(self) <= 4 }
