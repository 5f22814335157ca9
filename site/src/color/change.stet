// What happens to a color when another takes its place, in words and numbers.
import colors { Color }
import ./distance { Lab, turn }
import ./words { Hue, faintest_hue, hue_angle, hue_of, opacity }

// A change that people with full color vision can see, and that lightness doesn't give away.
pub type HueShift =
  | gains(Hue)
  | loses(Hue)
  | crosses(from: Hue, to: Hue)
  | leans(from: Hue, toward: Hue)
  | fades(Hue)
  | deepens(Hue)

// The ΔE, with lightness left out, from which a change of hue is worth a warning.
const noticeable = 2.0

pub fn hue_shift(from: Color, to: Color) -> HueShift? {
  claim if from == to { result is none }

  if from == to { return none }
  if not is_noticeable(from, to) { return none }

  (was, now) = (faintest_hue(from), faintest_hue(to))
  (before, after) = (Lab(from).chroma(), Lab(to).chroma())
  turned = turn(hue_angle(from), hue_angle(to))
  turning: HueShift = if was != now {
    :crosses(was, now)
  } else {
    :leans(was, next_hue(was, turned))
  }

  match (hue_of(from), hue_of(to)) {
    (none, some(hue)) => :gains(hue)
    (some(hue), none) => :loses(hue)
    (some(_), some(_)) if turned.abs() >= 8.0 or (was != now and turned.abs() >= 4.0) => turning
    _ if after < before / 2.0 => :fades(was)
    _ if before < after / 2.0 => :deepens(now)
    // A smaller turn can show too, and so can one between two tints that are each too faint to see.
    _ if is_noticeable(from, with_hue_of(to, from)) => turning
    else => none
  }
}

fn is_noticeable(from: Color, to: Color) -> Bool {
  before = Lab(from)
  before.distance(Lab { ..Lab(to), lightness: before.lightness }) >= noticeable
}

// Keeps a color's HSL saturation and lightness. The model can't be a plain gray.
fn with_hue_of(model: Color, color: Color) -> Color {
  (model_least, model_spread) = least_and_spread(model)
  (least, spread) = least_and_spread(color)
  channels = [model.red(), model.green(), model.blue()].map(
    it => u8(least + (Int(it) - model_least) * spread / model_spread)
  )
  colors.rgb(channels[0], channels[1], channels[2])
}

fn least_and_spread(color: Color) -> (Int, Int) {
  least = min(color.red(), min(color.green(), color.blue()))
  (least, max(color.red(), max(color.green(), color.blue())) - least)
}

fn next_hue(hue: Hue, turned: F64) -> Hue {
  step = if turned > 0.0 { 1 } else { -1 }
  Hue.all[(Int(hue) + step).floor_mod(Hue.all.size)]
}

pub fn HueShift.sentence(self) -> Text {
  match self {
    :gains(hue) => "It picks up a tint of {hue.word}."
    :loses(hue) => "It loses its tint of {hue.word}."
    :crosses(from, to) => "Its hue changes from {from.word} to {to.word}."
    :leans(from, toward) => "Its {from.word} hue leans more toward {toward.word}."
    :fades(hue) => "It loses most of its {hue.word}."
    :deepens(hue) => "It gets much more {hue.word}."
  }
}

// As in "1.5 darker, 3.0 grayer, hue turns 4°". Lightness and chroma are in CIELAB's units.
pub fn describe_change(from: Color, to: Color) -> Text {
  (before, after) = (Lab(from), Lab(to))
  has_hues = hue_of(from) is not none and hue_of(to) is not none
  turned = turn(hue_angle(from), hue_angle(to)).abs()

  var parts = List<Text>()
  add_amount(edit parts, after.lightness - before.lightness, "lighter", "darker")
  add_amount(edit parts, after.chroma() - before.chroma(), "more colorful", "grayer")
  if has_hues and turned >= 1.0 { parts.push("hue turns {turned.to_fixed(0)}°") }
  if opacity(from) != opacity(to) { parts.push("opacity {opacity(from)}% to {opacity(to)}%") }
  if parts.is_empty() { "all but the same" } else { parts.join(", ") }
}

fn add_amount(edit parts: List<Text>, amount: F64, more: Str, less: Str) {
  if amount.abs() < 0.25 { return }
  parts.push("{amount.abs().to_fixed(1)} {if amount > 0.0 { more } else { less }}")
}

// How a ΔE comes across to someone with full color vision.
pub fn visibility(distance: F64) -> Str {
  match distance.round_to(1).to_int_clamped() {
    0 => "too small to see"
    1 => "barely visible"
    2..=4 => "visible side by side"
    else => "plainly visible"
  }
}
