// Plain words for a color, such as "dark grayish blue".
import colors { Color }
import ./distance { Lab, black, is_opaque, white }

// The parts of the color wheel. Each runs up to `end`, in HSL's degrees, which follow everyday
// names more closely than CIELAB's do.
pub table Hue | word: Str      | tint: Str     | end: F64 {
  red         | "red"          | "reddish"     | 16.0
  orange      | "orange"       | "brownish"    | 42.0
  yellow      | "yellow"       | "yellowish"   | 66.0
  lime        | "yellow-green" | "greenish"    | 85.0
  green       | "green"        | "greenish"    | 164.0
  teal        | "teal"         | "teal-tinted" | 192.0
  blue        | "blue"         | "bluish"      | 248.0
  purple      | "purple"       | "purplish"    | 295.0
  magenta     | "magenta"      | "pinkish"     | 338.0
}

// Under this chroma, nobody sees a tint.
const least_tint = 2.0

pub fn hue_angle(color: Color) -> F64 {
  (red, green, blue) = (F64(color.red()), F64(color.green()), F64(color.blue()))
  most = max(red, max(green, blue))
  spread = most - min(red, min(green, blue))
  if spread == 0.0 { return 0.0 }
  if most == red { return (60.0 * (green - blue) / spread).floor_mod(360.0) }
  if most == green { return 120.0 + 60.0 * (blue - red) / spread }
  240.0 + 60.0 * (red - green) / spread
}

// A plain gray has none.
pub fn hue_of(color: Color) -> Hue? {
  if Lab(color).chroma() < least_tint { none } else { faintest_hue(color) }
}

// This finds even a tint that's too faint to see by itself.
pub fn faintest_hue(color: Color) -> Hue {
  angle = hue_angle(color)
  Hue.all.first_where(hue => angle < hue.end) else Hue.red
}

// Whether people would call this white, gray or black, even if it has a tint. A tint shows sooner
// in a pale color.
pub fn is_neutral(color: Color) -> Bool {
  lab = Lab(color)
  lab.chroma() < if lab.lightness > 85.0 { 5.0 } else { 9.0 }
}

// One word for the color, which also begins its suggested name.
pub fn family(color: Color) -> Str {
  lab = Lab(color)
  if hue_of(color) is some(hue) and not is_neutral(color) { return everyday_word(hue, lab) }
  if lab.lightness > 96.0 { "white" } else if lab.lightness < 9.0 { "black" } else { "gray" }
}

fn everyday_word(hue: Hue, lab: Lab) -> Str {
  match hue {
    :red if lab.lightness > 72.0 => "pink"
    :orange if lab.lightness < 52.0 => "brown"
    :orange if lab.chroma() < 28.0 => "beige"
    :yellow | :lime if lab.lightness < 60.0 => "olive"
    :teal if lab.lightness > 72.0 => "cyan"
    :magenta if lab.lightness > 62.0 => "pink"
    :magenta if lab.lightness < 35.0 => "purple"
    else => hue.word
  }
}

pub fn describe(color: Color) -> Text {
  words = if is_neutral(color) { neutral_words(color) } else { colorful_words(color) }
  phrase = words.filter(word => not word.is_empty()).join(" ")
  if is_opaque(color) { phrase } else { "{phrase}, {opacity(color)}% opaque" }
}

// As a percentage.
pub fn opacity(color: Color) -> Int { (Int(color.alpha()) * 100 + 127) / 255 }

fn neutral_words(color: Color) -> List<Str> {
  tint = hue_of(color)?.tint else ""
  noun = family(color)
  if noun == "gray" { return [lightness_words(color), tint, noun] }
  is_pure = [white, black].has(color.with_alpha(255))
  [if tint.is_empty() and not is_pure { "nearly" } else { tint }, noun]
}

fn colorful_words(color: Color) -> List<Str> {
  lab = Lab(color)
  strength = strength_word(lab.lightness.to_int_clamped(), lab.chroma().to_int_clamped())
  [lightness_words(color), strength, family(color)]
}

fn lightness_words(color: Color) -> Str {
  match Lab(color).lightness.to_int_clamped(0, 100) {
    0..=24 => "very dark"
    25..=39 => "dark"
    40..=64 => "medium"
    65..=84 => "light"
    else => "pale"
  }
}

// A light color with little chroma looks pastel, and not grayish.
table strength_word(lightness: Int, chroma: Int) -> Str {
  0..=74 | 0..=19  => "grayish"
  0..=74 | 20..=31 => "muted"
  _      | 0..=69  => ""
  _      | _       => "vivid"
}
