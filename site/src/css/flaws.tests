import ./left_as_written/reasons { Reason }
import ./sheet { Sheet }

fn says(source: Str, words: Str) -> Bool {
  flaw_in(source) is some(flaw) and flaw.explanation.contains(words)
}

// A new reason needs a row here.
table example_of(reason: Reason) -> Str {
  :wide_gamut         => `a { color: color(display-p3 0 1 0) }`
  :unrecognized       => `a { color: red \9 }`
  :descriptor         => `@property --a { initial-value: red }`
  :before_import      => `::-moz-selection { color: red } @import "a";`
  :queried            => `a { --a: red; @container style(--a: red) { top: 0 } }`
  :gradient_stop      => `a { background: linear-gradient(lab(50 20 20), transparent) }`
  :origin             => `a { color: hsl(from hsl(220 10% 98%) h s 50%) }`
  :variable_channel   => `a { color: rgb(var(--a)) }`
  :calculated_channel => `a { color: rgb(calc(1) 2 3) }`
}

test "whatever leaves a stylesheet's colors as written, that's why it's refused" {
  reason = each(Reason.all)
  source = example_of(reason)
  expect Sheet(source).left_as_written.map(it => it.reason) == [reason]
  expect says(source, "stay as written") and not says(source, "whole rules")
  expect flaw_in(source + ` b { color: red }`) is none
}

test "a stylesheet is refused as left as written even if its colors aren't the kind that's listed" {
  value = each("transparent", "#0000", "currentColor", "CanvasText")
  place = each("§", "var(--a, §)", "light-dark(§, §)", "linear-gradient(§, §)")
  expect says("a \{ background: {place.replace("§", value)} }", "stay as written")
}

test "text with no color in any rule is asked for whole rules" {
  source =
    each("color: red", "#c00", `a { top: 0 }`, `a { font: 1em Navy }`, `/* a { color: red } */`)
  expect says(source, "whole rules")
}
