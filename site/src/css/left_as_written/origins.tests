import ../sheet { Sheet }

fn origins(source: Str) -> Text { Sheet(source).origins.map(it => "{it}").join(" ") }

test "only the colors that go into a `from` are found" {
  expect origins(`a { box-shadow: 0 0 #111, 0 0 rgb(from #222 r g b / var(--o, #333)), 0 0 #444 }`)
    == "#222222"
  expect origins(`a { --a: #111; --b: var(--a); --c: #222; fill: hsl(from var(--b) h s l) }`)
    == "#111111"
  expect origins(`a { background: conic-gradient(from var(--turn), #111, #222) }`) == ""
  expect origins(`a { color: color-mix(in srgb, #111, #222) }`) == ""
}

test "a variable may hold the word too, or be in a cycle" {
  expect origins(`a { --a: from #111; fill: hsl(var(--a) h s l) }`) == "#111111"
  expect origins(`a { --a: var(--b, #111); --b: var(--a); fill: hsl(from var(--b) h s l) }`)
    == "#111111"
}

test "currentColor stands for the text colors of the selectors around it and within it" {
  source = """
    body \{ color: #111 } .bar \{ color: #222; fill: #aaa } .btn \{ color: #333 }
    .bar .btn:hover, b \{ color: #444 } .bar .btn-big \{ color: #555 } .other \{ color: #bbb }
    .bar .btn \{ border-color: § }
    """
  expect origins(source.replace("§", "hsl(from currentColor h s 40%)"))
    == "#111111 #222222 #333333 #444444 #555555"
  expect origins(source.replace("§", "currentColor hsl(from red h s 40%)")) == "#ff0000"
}
