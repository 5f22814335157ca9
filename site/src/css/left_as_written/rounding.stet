// Whether a color loses anything when it's written in hex.
import colors { Color }
import ../../color/words { hue_angle }
import ../tokens { Token, tokenize }

// `color` is what the text spells. It fits if its hex code gives back the very numbers that were
// written, so a gray with a hue doesn't, and nor does a channel that's `none`.
pub fn fits_hex(text: Str, color: Color) -> Bool {
  tokens = tokenize(text).filter(token => token.kind is not :sign)
  if tokens.size == 1 { return true }

  (red, green, blue) = (share(color.red()), share(color.green()), share(color.blue()))
  (least, most) = (min(red, min(green, blue)), max(red, max(green, blue)))
  (hue, lightness) = (hue_angle(color) / 360.0, (least + most) / 2.0)
  saturation = if least == most {
    0.0
  } else {
    (most - lightness) / min(lightness, 1.0 - lightness)
  }

  alpha = share(color.alpha())

  match tokens[0].text.lower_ascii() {
    "rgb(" | "rgba(" => spells(tokens[1..], [red, green, blue, alpha], [255.0, 255.0, 255.0, 1.0])
    "hsl(" | "hsla(" => spells(tokens[1..], [hue, saturation, lightness, alpha], wheel_scales)
    "hwb(" => spells(tokens[1..], [hue, least, 1.0 - most, alpha], wheel_scales)
    "color(" if tokens[1].text.equals_no_case_ascii("srgb") =>
      spells(tokens[2..], [red, green, blue, alpha], [1.0; 4])
    else => false
  }
}

const wheel_scales = [360.0, 100.0, 100.0, 1.0]

fn share(channel: u8) -> F64 { F64(channel) / 255.0 }

// Each of the `shares` goes from 0 to 1, and a plain number goes up to its channel's scale.
fn spells(channels: [Token], shares: [F64], scales: [F64]) -> Bool {
  for at, channel in channels {
    written = share_in(channel, scales[at]) else return false
    if not written.is_near(shares[at], 1e-9) { return false }
  }

  true
}

fn share_in(channel: Token, scale: F64) -> F64? {
  unit = try channel.unit()
  number = try channel.text[..channel.text.size - unit.size].to_float()
  match unit {
    "" | "deg" => number / scale
    "%" => number / 100.0
    "turn" => number
    else => none
  }
}
