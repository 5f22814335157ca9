// How different two colors look, as CIEDE2000's ΔE. About 1 is the least that anyone notices.
import colors { Color }

pub const white = colors.rgb(255, 255, 255)
pub const black = colors.rgb(0, 0, 0)

// A color in CIELAB, under daylight. Lightness goes from 0 to 100.
pub data Lab { lightness: F64, a: F64, b: F64 }

// The amounts of red, green and blue light in a color, each from 0 to 1.
pub data Light { red: F64, green: F64, blue: F64 }

// A see-through color has no one look, so it's compared on both white and black.
pub type Look { on_white: Lab, on_black: Lab, is_opaque: Bool }

pub fn is_opaque(color: Color) -> Bool { color.alpha() == 255 }

// The color that shows when `top` is painted on an opaque one.
pub fn painted_on(top: Color, under: Color) -> Color {
  colors.rgb(
    blend(top.red(), under.red(), top.alpha()),
    blend(top.green(), under.green(), top.alpha()),
    blend(top.blue(), under.blue(), top.alpha()),
  )
}

fn blend(top: Int, under: Int, alpha: Int) -> u8 {
  u8((top * alpha + under * (255 - alpha) + 127) / 255)
}

pub fn Light.new(color: Color) -> Light {
  Light { red: linear(color.red()), green: linear(color.green()), blue: linear(color.blue()) }
}

fn linear(channel: u8) -> F64 { colors.srgb_to_linear(F64(channel) / 255.0) }

pub fn Light.weighted(self, red: F64, green: F64, blue: F64) -> F64 {
  @red * red + @green * green + @blue * blue
}

pub fn Light.lab(self) -> Lab {
  x = lab_curve(@weighted(0.4124564, 0.3575761, 0.1804375) / 0.95047)
  y = lab_curve(@weighted(0.2126729, 0.7151522, 0.0721749))
  z = lab_curve(@weighted(0.0193339, 0.1191920, 0.9503041) / 1.08883)
  Lab { lightness: 116.0 * y - 16.0, a: 500.0 * (x - y), b: 200.0 * (y - z) }
}

fn lab_curve(share: F64) -> F64 {
  if share > 216.0 / 24389.0 { share.cbrt() } else { (24389.0 / 27.0 * share + 16.0) / 116.0 }
}

// This leaves the color's opacity out.
pub fn Lab.new(color: Color) -> Lab { Light(color).lab() }

// How far the color is from gray.
pub fn Lab.chroma(self) -> F64 { (@a * @a + @b * @b).sqrt() }

fn Lab.angle(self) -> F64 { @b.atan2(@a).to_degrees().floor_mod(360.0) }

// The shorter way round from one angle to another, from -180 to 180 degrees.
pub fn turn(from: F64, to: F64) -> F64 { (to - from + 180.0).floor_mod(360.0) - 180.0 }

// This follows Sharma, Wu and Dalal, "The CIEDE2000 Color-Difference Formula" (2005).
pub fn Lab.distance(self, other: Lab) -> F64 {
  stretch = 1.5 - 0.5 * vividness((@chroma() + other.chroma()) / 2.0)
  (from, to) = (Lab { ..self, a: @a * stretch }, Lab { ..other, a: other.a * stretch })
  turned = turn(from.angle(), to.angle())
  angle = (from.angle() + turned / 2.0).floor_mod(360.0)
  chroma = (from.chroma() + to.chroma()) / 2.0
  off_middle = ((@lightness + other.lightness) / 2.0 - 50.0).powi(2)
  chord = 2.0 * (from.chroma() * to.chroma()).sqrt() * (turned / 2.0).to_radians().sin()

  in_lightness =
    (other.lightness - @lightness) / (1.0 + 0.015 * off_middle / (20.0 + off_middle).sqrt())
  in_chroma = (to.chroma() - from.chroma()) / (1.0 + 0.045 * chroma)
  in_hue = chord / (1.0 + 0.015 * chroma * hue_weight(angle))
  blue_turn = 60.0 * (-((angle - 275.0) / 25.0).powi(2)).exp()
  rotation = -2.0 * vividness(chroma) * blue_turn.to_radians().sin()
  (in_lightness.powi(2) + in_chroma.powi(2) + in_hue.powi(2) + rotation * in_chroma * in_hue).sqrt()
}

fn vividness(chroma: F64) -> F64 { (chroma.powi(7) / (chroma.powi(7) + 25.0.powi(7))).sqrt() }

fn hue_weight(angle: F64) -> F64 {
  1.0
    - 0.17 * cosine(angle - 30.0)
    + 0.24 * cosine(2.0 * angle)
    + 0.32 * cosine(3.0 * angle + 6.0)
    - 0.20 * cosine(4.0 * angle - 63.0)
}

fn cosine(degrees: F64) -> F64 { degrees.to_radians().cos() }

pub fn Look.new(color: Color) -> Look {
  Look {
    on_white: Lab(painted_on(color, white)),
    on_black: Lab(painted_on(color, black)),
    is_opaque: is_opaque(color),
  }
}

pub fn Look.distance(self, other: Look) -> F64 {
  on_white = @on_white.distance(other.on_white)
  if @is_opaque and other.is_opaque { return on_white }
  max(on_white, @on_black.distance(other.on_black))
}

// A quick test that rules out most pairs. The formula divides a gap in lightness by 1.75 at most.
pub fn Look.may_be_within(self, other: Look, tolerance: F64) -> Bool {
  (@on_white.lightness - other.on_white.lightness).abs() <= 1.75 * tolerance
}

pub fn distance(a: Color, b: Color) -> F64 { Look(a).distance(Look(b)) }

const linear_channels = List.filled_by(256, channel => linear(u8(channel)))

fn lightness(color: Color) -> F64 {
  (red, green, blue) =
    (linear_channels[color.red()], linear_channels[color.green()], linear_channels[color.blue()])
  116.0 * lab_curve(Light { red, green, blue }.weighted(0.2126729, 0.7151522, 0.0721749)) - 16.0
}

// What lightness alone says that two opaque colors' distance is at least.
fn least_distance(a: Color, b: Color) -> F64 { (lightness(a) - lightness(b)).abs() / 1.75 }

// The distance of two opaque colors. It's never under `least_distance`, and saying so here lets
// `reaches` be proved.
pub fn gap_between(a: Color, b: Color) -> F64 {
  if a == b { return 0.0 }
  (full, least) = (Lab(a).distance(Lab(b)), least_distance(a, b))
  if full >= least { full } else { least }
}

// This is quick for most colors.
pub fn reaches(a: Color, b: Color, minimum: F64) -> Bool {
  claim result == (gap_between(a, b) >= minimum)

  (a != b and least_distance(a, b) >= minimum) or gap_between(a, b) >= minimum
}
