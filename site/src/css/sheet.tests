import ../helpers { color }

test "a color's uses are gathered across its notations" {
  sheet =
    Sheet("a \{ color: #FFF }\nb, i \{\n  border: 1px solid white; fill: color(display-p3 1 0 0) }")
  expect sheet.uses.keys() == [color("white")]
  expect sheet.uses[color("white")].map(
    it => "{it.value.line} {it.selector} {it.property} {it.value.text}"
  ) == ["1 a color #FFF", "3 b, i border white"]
  expect sheet.kept.map(it => it.value.text) == ["color(display-p3 1 0 0)"]
}

fn head(source: Str) -> Text { Sheet(source + ` a { color: red }`).template.head }

expect head("") == ""
expect head("\u{feff}") == "\u{feff}"
expect head("/* Theme */ /* Links */") == "/* Theme */"

expect head(`@charset "utf-8"; /* x */ @import url(a;b); @media print {}`)
  == `@charset "utf-8"; /* x */ @import url(a;b);`

expect Sheet(`a { --gap: 0; top: var(--top) }`).variables == Set.of(["gap", "top"])
