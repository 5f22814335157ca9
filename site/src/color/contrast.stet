// WCAG 2's contrast between text and its background.
import colors { Color }
import palette
import ./distance { painted_on }

pub table Level | ratio: F64 | label: Str | purpose: Str {
  large         | 3.0        | "3:1"      | "WCAG AA for large text"
  normal        | 4.5        | "4.5:1"    | "WCAG AA for body text"
  enhanced      | 7.0        | "7:1"      | "WCAG AAA for body text"
}

// Whether a change of ratio keeps each level that it met, up to this one.
pub fn Level.allows(self, before: F64, after: F64) -> Bool {
  Level.all.all(it => after >= it.ratio or not (it.ratio <= @ratio and before >= it.ratio))
}

// The ratio goes from 1 to 21. The text may be see-through, but the background is taken as opaque.
pub fn contrast(text: Color, background: Color) -> F64 {
  palette.contrast(painted_on(text, background), background)
}

// This rounds down, so that a ratio that just misses 4.5 is never shown as 4.50.
pub fn ratio_text(ratio: F64) -> Text {
  digits = ratio.to_fixed(12)
  digits.first_bytes(digits.size - 10)
}
