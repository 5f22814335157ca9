import ../styles { read_styles }

fn pairs_in(source: Str) -> Pairs {
  styles = read_styles(source)
  find_pairs(styles, Cascade(styles))
}

// A place where the pair is only inherited has a question mark.
fn pairs(source: Str) -> List<Text> {
  found = pairs_in(source)
  measured = found.measured.map(pair => {
    places = pair.declared_in + pair.inherited_in.map(place => "{place}?")
    behind = pair.background.inks().map(ink => "{ink.color}").join(" over ")
    "{pair.text.color} on {behind}: {places.join(", ")}"
  })

  measured
    + found.unmeasured.map(it => "unmeasured {it.colors.map(c => "{c}").join(" ")}: {it.place}")
}

test "a selector's two colors are a pair, in one rule or in two" {
  expect pairs(`a, b { color: #111; background: #eee url(x.png) }`) == ["#111111 on #eeeeee: a, b"]
  expect pairs(`a, b { color: #111 } b { background-color: #eee }`) == ["#111111 on #eeeeee: b"]
  expect pairs(`a { color: #111 } b { background: #eee }`) == []
  expect pairs(`a { color: #111 } @media print { a { background: #eee } }`)
    == ["#111111 on #eeeeee: a @media print"]
}

test "an overridden pair counts, and so does the one that wins" {
  expect pairs(`a { color: #111 !important; background: #eee } a { color: #222; background: #ddd }`)
    == ["#111111 on #eeeeee: a", "#222222 on #dddddd: a", "#111111 on #dddddd: a"]
}

test "the missing half comes from the nearest likely ancestor" {
  source = """
    body \{ background: #fff } .card \{ background: #eee }
    .card-title a \{ color: #111; background: none } .cards \{ color: #222 } .card + p \{ color: #333 }
    """
  expect pairs(source) == [
    "#111111 on #eeeeee: .card-title a?",
    "#222222 on #ffffff: .cards?",
    "#333333 on #ffffff: .card + p?",
  ]
}

test "each theme's variables make their own pair" {
  source = `:root { --a: #111; --b: #eee; --c: var(--b) } .dark { --a: #ddd; --b: #222 } p { color: var(--a); background: var(--c) }`

  // --c changes only if .dark is on the root, and it may be further in.
  expect pairs(source) == [
    "#111111 on #eeeeee: p",
    "#dddddd on #eeeeee: p with .dark",
    "#dddddd on #222222: p with .dark",
  ]
  expect pairs(
    `p { --b: transparent; color: var(--a, #111); background: var(--b) } .on { --b: #eee }`
  ) == ["#111111 on #eeeeee: p with .on"]
}

test "dark mode makes pairs too" {
  expect pairs(`a { color: light-dark(#111, #ddd); background: light-dark(#eee, #222) }`)
    == ["#111111 on #eeeeee: a", "#dddddd on #222222: a (dark)"]
  expect pairs(`a { color: #888 } @media (dark) { body { background: #000 } }`)
    == ["#888888 on #000000: a @media (dark)?"]
}

test "text is paired with each stop of a gradient" {
  expect pairs(`a { color: #111; background-image: linear-gradient(#eee, #ddd) }`)
    == ["#111111 on #eeeeee: a", "#111111 on #dddddd: a"]
}

test "a gradient with no colors in it doesn't make a theme" {
  base = `p { color: var(--a, #111); background: var(--b, #eee) } .x { --a: #222 } `
  expect pairs(base + `.y { --b: linear-gradient(90deg) }`)
    == ["#111111 on #eeeeee: p", "#222222 on #eeeeee: p with .x"]
}

test "a pair that can't be measured is reported with its colors" {
  expect pairs(`a { color: #111; background: #0008 }`) == ["unmeasured #111111 #00000088: a"]
  expect pairs(`a { color: #111; background: url(x.png) }`) == ["unmeasured #111111: a"]
  expect pairs(`a { color: var(--elsewhere); background: #eee }`) == ["unmeasured #eeeeee: a"]
  expect pairs(`a { --b: #eee; color: #111; background: color-mix(in srgb, var(--b), #ddd) }`)
    == ["unmeasured #111111 #dddddd #eeeeee: a"]
}

expect pairs(`a { --a: var(--b); --b: var(--a); color: var(--a); background: #eee }`) == []

test "a pair is found across spellings of its selector, and across conditions" {
  expect pairs(`a>b { color: #111 } a  > b { background: #eee }`) == ["#111111 on #eeeeee: a > b"]
  expect pairs(`@media (wide) { a { color: #111 } } @media (tall) { a { background: #eee } }`)
    == ["#111111 on #eeeeee: a @media (wide) @media (tall)"]
}

test "an opacity variable in every rule doesn't make each rule a theme of the others" {
  rules = List.filled_by(600, i => ".t{i} \{ --opacity: 1; color: rgb(1 2 3 / var(--opacity)) }")
  expect pairs(rules.join("")) == []
}

test "a condition doesn't help a declaration to win" {
  expect pairs(`a { color: #111 !important } @media print { a { color: #222; background: #eee } }`)
    .has("#111111 on #eeeeee: a @media print")
  expect pairs(`@media print { a { color: #222; background: #eee } } a { color: #111 }`)
    .has("#111111 on #eeeeee: a @media print")
}

test "two variables that change under two conditions make four pairs" {
  source = `:root { --a: #111; --b: #eee } @media A { :root { --a: #222 } } @media B { :root { --b: #ddd } } p { color: var(--a); background: var(--b) }`
  expect pairs(source) == [
    "#111111 on #eeeeee: p",
    "#222222 on #eeeeee: p @media A",
    "#111111 on #dddddd: p @media B",
    "#222222 on #dddddd: p @media A @media B",
  ]
}

test "if there are too many mixes of conditions to try, every color that they might paint is listed as unmeasured" {
  rules = List.filled_by(30, i => "@media (m{i}) \{ a \{ --v{i}: rgb({i} 0 0) } }")
  stops = List.filled_by(30, i => "var(--v{i}, #eee)").join(", ")
  source = "a \{ color: light-dark(#111, #222); fill: #abc; background: linear-gradient({stops}) } {rules.join("")}"
  unmeasured = pairs_in(source).unmeasured
  expect unmeasured.map(it => "{it.place}: {it.colors.size}") == ["a: 33"]
}

test "layers decide which declaration wins" {
  source = each(
    `a { color: #111 } @layer x { a { color: #222 } }`,
    `@layer x { a { color: #111 !important } } a { color: #222 !important }`,
    `@layer y, x; @layer x { a { color: #111 } } @layer y { a { color: #222 } }`,
    `@import "y" layer(y); @layer x { a { color: #111 } } @layer y { a { color: #222 } }`,
  )
  expect pairs(source + ` a { background: #eee }`) == ["#111111 on #eeeeee: a"]
}

test "a declaration that a browser drops doesn't hide the one before it" {
  value = each(`#222 \9`, "#22", "none", "#222 !ie", "#222 top: 0", "rgb(5%, 0, 0)", "var(b)")
  expect pairs("a \{ color: #111 } a \{ color: {value} } a \{ background: #eee }")
    .has("#111111 on #eeeeee: a")
}

test "a variable is worked out where it's defined, and not where it's used" {
  source = `:root { --a: #111; --text: var(--a); --b: #ddd } p { --a: #222; --b: #eee; color: var(--text); background: var(--b) }`
  expect pairs(source)[0] == "#111111 on #eeeeee: p"
}

test "a variable that's reset, or that's in a cycle, gives way to its fallback" {
  value = each("initial", "var(--a)")
  expect pairs("p \{ --a: {value}; color: var(--a, #111); background: #eee }")
    == ["#111111 on #eeeeee: p"]
}

test "a theme around an element doesn't override the element's own variable" {
  source =
    `.dark { --a: #ddd; --b: #222 } p { --a: #999; color: var(--a); background: var(--b, #fff) }`
  expect pairs(source).has("#999999 on #222222: p with .dark")
}

test "a theme brings along the variables of a selector that it begins with" {
  source = `.dark { --b: #222 } .dark nav { --a: #ddd } p { color: var(--a, #111); background: var(--b, #fff) }`
  expect pairs(source).has("#dddddd on #222222: p with .dark nav")
}

test "the page's background is tried with a selector's variables, in case it's on the root, and without" {
  source =
    `:root { --b: #eee } body { background: var(--b) } .dark { --b: #222 } .dark a { color: #888 }`
  expect pairs(source) == ["#888888 on #222222: .dark a?", "#888888 on #eeeeee: .dark a?"]
}

test "a shadow tree's variables are followed" {
  expect pairs(`:host { --a: #111 } p { color: var(--a, #222); background: #eee }`)
    .has("#111111 on #eeeeee: p with :host")
}

test "the root's colors don't take a variable from the body" {
  expect pairs(`html { --a: #111; color: var(--a); background: #eee } body { --a: #222 }`)
    == ["#111111 on #eeeeee: html"]
}

test "what a theme brings along may be on the root" {
  source = `:root { --b: #fff; --c: var(--b) } .dark { --b: #222 } .dark nav { --a: #ddd } p { color: var(--a, #111); background: var(--c) }`
  expect pairs(source).has("#dddddd on #222222: p with .dark nav")
}

test "an overridden pair counts when it has variables too" {
  expect pairs(`a { --a: #111; color: var(--a); background: #eee } a { color: #222 }`)
    == ["#111111 on #eeeeee: a", "#222222 on #eeeeee: a"]
}

test "themes are mixed, unless each sets the same variables" {
  base = `p { color: var(--a, #111); background: var(--b, #eee) } `
  expect pairs(base + `.x { --a: #222 } .y { --b: #ddd }`)
    .has("#222222 on #dddddd: p with several themes?")
  expect pairs(base + `.x { --a: #222; --b: #ddd } .y { --a: #333; --b: #ccc }`)
    == ["#111111 on #eeeeee: p", "#222222 on #dddddd: p with .x", "#333333 on #cccccc: p with .y"]
}

test "one theme's text is unmeasured if another may put it on a picture" {
  source =
    `p { color: var(--a, #111); background: var(--b, #eee) } .x { --a: #222 } .y { --b: url(b) }`
  expect pairs(source).has("unmeasured #222222 #111111 #eeeeee: p with several themes")
}

test "text is unmeasured on a see-through page, but not on a page that's only a picture" {
  expect pairs(`html { background: #eee } body { background: #fff8 } a { color: #111 }`)
    == ["unmeasured #111111 #ffffff88 #eeeeee: a"]
  expect pairs(`body { background: url(a.png) } a { color: #111 }`) == []
}

test "rules that are nested very deeply, for want of closing braces, are read in good time" {
  set_time_limit(120s)
  expect pairs(`a { color: #111; `.repeat(200)) == []
}

test "a list in :is() or :where() counts as each of its selectors" {
  expect pairs(`:is(h1, h2) { color: #111 } h1 { background: #eee }`) == ["#111111 on #eeeeee: h1"]
  expect pairs(`h2 { color: #111 } .a :where(h1, h2) { background: #eee }`)
    == ["#111111 on #eeeeee: .a h2"]
  expect pairs(`:where(body) { background: #eee } a { color: #111 }`) == ["#111111 on #eeeeee: a?"]
}

test "a list in :is() weighs as its heaviest selector, and one in :where() weighs nothing" {
  rest = ` { color: #222 } h1 { background: #eee }`
  expect pairs(`h1 { color: #111 } :where(h1, #a)` + rest) == ["#111111 on #eeeeee: h1"]
  expect pairs(`:is(h1, #a) { color: #111 } h1` + rest) == ["#111111 on #eeeeee: h1"]
}

test "if lists stand for too many selectors, the colors that they may meet are listed as unmeasured" {
  selector = ":is(a, b) ".repeat(10) + "p"
  expect pairs("{selector} \{ color: #111 } p \{ background: #eee } i \{ background: #ddd }")
    .has("unmeasured #eeeeee #111111: {selector}")
}

test "the page's text on a see-through box is laid over each background that the page may have" {
  box = ` code { background: #0001 }`
  expect pairs(`body { color: #111 } html { background: linear-gradient(#eee, #ddd) }` + box)
      .filter(it => it.contains("code"))
    == ["#111111 on #00000011 over #eeeeee: code?", "#111111 on #00000011 over #dddddd: code?"]
  expect pairs(`body { color: #111; background: var(--b, #eee) } .dim { --b: #ddd }` + box)
    .has("#111111 on #00000011 over #dddddd: code with .dim?")
  expect pairs(`html { color: #111; background: #eee } body { background: #0001 }`)
    .has("#111111 on #00000011 over #eeeeee: body?")
}

test "the page's text on a see-through box isn't a pair if the page's background or the box can't be measured" {
  (page, box) = each(
    ("none", "#0001"),
    ("#fff8", "#0001"),
    ("url(a.png)", "#0001"),
    ("var(--elsewhere)", "#0001"),
    ("linear-gradient(#eee, transparent)", "#0001"),
    ("#eee", "color-mix(in srgb, #0001, #0002)"),
  )
  found = pairs("body \{ color: #111; background: {page} } code \{ background: {box} }")
  expect not found.any(it => it.contains("code"))
}
