import ../helpers { color }

test "a color's uses are gathered across its notations" {
  sheet =
    Sheet("a \{ color: #FFF }\nb, i \{\n  border: 1px solid white; fill: color(display-p3 1 0 0) }")
  expect sheet.uses.keys() == [color("white")]
  expect sheet.uses[color("white")].map(
    it => "{it.value.line} {it.selector} {it.property} {it.value.text}"
  ) == ["1 a color #FFF", "3 b, i border white"]
  expect sheet.left_as_written.map(it => it.text) == ["color(display-p3 1 0 0)"]
}

fn head(source: Str) -> Text { Sheet(source + ` a { color: red }`).template.head }

expect head("") == ""
expect head("\u{feff}") == "\u{feff}"
expect head("/* Theme */ /* Links */") == "/* Theme */"

expect head(`@charset "utf-8"; /* x */ @import url(a;b); @media print {}`)
  == `@charset "utf-8"; /* x */ @import url(a;b);`

expect Sheet(`a { --gap: 0; top: var(--top) }`).variables == Set.of(["gap", "top"])

const color_functions = ["rgb(", "RGBA(", "hsl(", "hwb(", "lab(", "oklch(", "color(srgb "]

// Each of these follows a color function's opening.
const channels = [
  "0.2 0.3 0.4)",
  "0.2 0.3 0.4 / var(--o))",
  "var(--all))",
  "var(--all), .5)",
  "0.2 VAR(--a, 0.3) 0.4)",
  "calc(var(--a) * 2) 0.3 0.4)",
  "calc(0.1 * 2) 0.3 0.4)",
]

const settings = [
  "color: §",
  "--a: §",
  "box-shadow: 0 0 1px §",
  "fill: var(--b, §)",
  "color: light-dark(§, transparent)",
  "background: linear-gradient(§, transparent)",
  "color: color-mix(in srgb, §, transparent)",
  "color: rgb(from § r g b)",
]

test "wherever a color function stands, it's either replaced or listed, and just once" {
  value = "{each(color_functions)}{each(channels)}"
  sheet = Sheet("a \{\n{each(settings).replace("§", value)} }")
  replaced = sheet.template.slots.map(slot => slot.written)
  expect replaced + sheet.left_as_written.map(it => it.text) == [value]
}

fn listed(value: Str) -> List<Text> {
  Sheet("a \{\nborder-color: {value} }").left_as_written
    .map(it => "{it.line} {it.text} {it.reason.name}")
}

test "what's left as written is listed in order, with its line and its reason" {
  expect listed("hsl(calc(1) 2% 3%)\ncolor(display-p3 1 0 0) rgb(var(--a))") == [
    "2 hsl(calc(1) 2% 3%) calculated_channel",
    "3 color(display-p3 1 0 0) wide_gamut",
    "3 rgb(var(--a)) variable_channel",
  ]
}

test "a color that's made from another is listed only if a channel is a variable and nothing in it changes" {
  expect listed("rgb(from var(--a) calc(r / 2) g b) rgb(from red r g b / var(--o))") == []
  expect listed("hsl(from var(--a) h s var(--l))")
    == ["2 hsl(from var(--a) h s var(--l)) variable_channel"]
}

expect listed(each("rgb()", "rgb(from)", "rgb(var(--a)")) == []

test "a stylesheet has colors just if one can be replaced" {
  source = each("color: red", `a { top: 0 }`, `a { color: red \9 }`, `a { top: 0; color: red }`)
  expect has_colors(source) == not Sheet(source).uses.is_empty()
}
