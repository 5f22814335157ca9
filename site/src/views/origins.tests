// A color that another is made from, with `from`.
import test_tabs { css }
import ./pages { open_with, palette, rename, rewritten }

with test_tabs

test "a `from` color that hex can't hold is left as written, and listed" {
  (base, text) = each(
    ("hsl(220 10% 98%)", "hsl(from var(--base) h 80% 45%)"),
    ("oklch(0.97 0 150)", "oklch(from var(--base) 0.55 0.15 h)"),
  )
  source = ":root\{--base:{base}} .a\{color:{text};background:#fff}"
  tab = open_with(source)
  expect rewritten(tab) == source.replace("#fff", "var(--white)")
  tab.click("New CSS")
  tab.click("1 color is left as written")
  expect tab.texts(css(".kept li"))
    == ["{base} on line 1. Another color is made from it, and hex can't hold it exactly."]
}

const tinted = `:root{--tint:#f4f6f8} .a{border:1px solid hsl(from var(--tint) h 80% 40%)} .p{fill:#f6f6f6;stroke:#f6f6f6}`

test "a `from` color that hex can hold is in the palette, and a more used color comes to it" {
  tab = open_with(tinted)
  tab.type("Tolerance", each("4", "15"))
  expect palette(tab) == ["--gray-50: #f4f6f8"]
}

test "a `from` color can't join another group, and the card says why" {
  tab = open_with(tinted + ` .q{fill:#333}`)
  tab.type("Tolerance", "0")
  rename(tab, "#f4f6f8", "gray-800")
  expect tab.texts(css(".offer"))
    == ["It can't join --gray-800: another color is made from #f4f6f8."]
}

test "a color that's both a gradient's stop and the origin of another is listed once, as a stop" {
  tab = open_with(
    `:root{--a:oklch(.6 .1 25);--b:var(--a)} .a{background:linear-gradient(var(--b),#333);fill:hsl(from var(--b) h s 40%)}`
  )
  expect palette(tab) == ["--gray-800: #333333"]
  tab.click("New CSS")
  tab.click("1 color is left as written")
  expect tab.texts(css(".kept li")) == [
    "oklch(.6 .1 25) on line 1. It's a stop of a gradient, which would blend through other shades if it were in hex.",
  ]
}
