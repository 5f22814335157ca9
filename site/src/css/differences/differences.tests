import ../styles { read_styles }

fn differences_in(source: Str) -> Differences {
  styles = read_styles(source)
  find_differences(styles, Cascade(styles))
}

fn shade_text(shade: Shade) -> Text {
  shade.inks().map(ink => "{ink.color}{if ink.is_fixed { "!" } else { "" }}").join("/")
}

// A color that's see-through is followed by what's under it, and one that can't move by a "!".
fn found(source: Str, kind: Kind) -> List<Text> {
  var lines = List<Text>()
  for difference, about in differences_in(source) {
    labels = about.places.filter(it => it.kind == kind).map(it => it.label())
    if labels.is_empty() { continue }
    lines.push(
      "{shade_text(difference.first)} {shade_text(difference.second)}: {labels.join(", ")}"
    )
  }

  lines
}

test "a surface is against the page, which is white if it has no background" {
  expect found(`body { background: #eee } code { background: #ddd }`, :surface)
    == ["#dddddd #eeeeee: code against the page"]
  expect found(
    `html { background: #eee } body { background: none } code { background: #ddd }`,
    :surface,
  ) == ["#dddddd #eeeeee: code against the page"]
  expect found(`code { background: #f4f4f4 } .menu { background: #fefefe }`, :surface)
    == ["#f4f4f4 #ffffff!: code against the page"]
  expect found(`html { background: #eee } body { background: #ddd }`, :surface)
    == ["#dddddd #eeeeee: body against the page"]
}

test "a surface is against the nearest other box that has a background" {
  inner = each(".card pre", ".card-header", ".card-body > pre:hover", ".card::after")
  expect found(
    "body \{ background: #eee } .card \{ background: #eee } .card-body \{ background: transparent } {inner} \{ background: #ddd }",
    :surface,
  ) == ["#dddddd #eeeeee: {inner} against .card"]
  expect found(`a { background: #fff } a:hover { background: #ddd }`, :surface)
    == ["#dddddd #ffffff!: a:hover against the page"]
}

test "only the background that wins counts" {
  rules = each(
    `a { background: #ccc } a { background-color: #ddd }`,
    `a { background: #ddd !important } a { background: #ccc }`,
    `a { background: linear-gradient(#ccc, #bbb) #ddd; background-image: none }`,
    `a { background: #ddd } @layer x { a { background: #ccc } }`,
  )
  expect found(rules, :surface) == ["#dddddd #ffffff!: a against the page"]
}

test "a see-through box is laid over all that's behind it" {
  expect found(
    `body { background: #eee } .a { background: #0001 } .a p { background: #0001 }`,
    :surface,
  )
    == [
      "#00000011/#eeeeee #eeeeee: .a against the page",
      "#00000011/#00000011/#eeeeee #00000011/#eeeeee: .a p against .a",
    ]
}

test "a gradient counts as each of its stops, laid over its box's own color" {
  expect found(`a { background: linear-gradient(#0001, #ccc) #ddd }`, :surface)
      .map(it => it.cut(' ').0)
    == ["#dddddd", "#00000011/#dddddd", "#cccccc"]
}

test "surfaces are found through nesting, lists and conditions" {
  source = `.a { background: #fff; :is(p, q) { @media print { background: #ddd } } }`
  expect found(source, :surface)
    == ["#dddddd #ffffff: .a p @media print against .a, .a q @media print against .a"]
}

// Each is a way to give the page and its code other colors. B is the page's, and S is the code's.
const dark_themes = [
  `@media (prefers-color-scheme: dark) { :root { --bg: B; --soft: S } }`,
  `.dark { --bg: B; --soft: S }`,
  `body.dark { --bg: B; --soft: S }`,
  `:root[data-theme=dark] { --bg: B; --soft: S }`,
  `.dark { --bg: B; --soft: S } .dark code { color: red }`,
  `.dark { --bg: B } .dark code { background: S }`,
  `:root { --bg: light-dark(#fff, B); --soft: light-dark(#f4f4f4, S) }`,
]

test "a theme's colors are compared with its own" {
  source = `:root { --bg: #fff; --soft: #f4f4f4 } code { --pad: 0; background: var(--soft) } `
    + "{each("body", "html")} \{ background: var(--bg) } "
    + each(dark_themes).replace("B", "#111").replace("S", "#1a1a1a")
  differences = differences_in(source).keys()
  expect differences.map(it => "{it.first.color()} {it.second.color()}")
    == ["#f4f4f4 #ffffff", "#1a1a1a #111111"]
}

test "a theme without variables has its own page too" {
  source = "body \{ background: #fff } {each(".dark body", "body.dark")} \{ background: #111 }"
  expect found(source + ` .dark code { background: #1a1a1a }`, :surface)
    == ["#1a1a1a #111111: .dark code against the page"]
}

test "a box's own variable doesn't change the page that shows through it" {
  source = `:root { --bg: #eee } body, .a { background: var(--bg) } .a { --bg: #0001 } .a p { background: #ccc }`
  expect found(source, :surface).has("#cccccc #00000011/#eeeeee: .a p against .a")
}

test "a theme reaches a border's gradient, though it has other rules for that selector" {
  source =
    `a { border-image: linear-gradient(var(--a, #111), #111) } .x { --a: #222 } .x a { color: red }`
  expect found(source, :gradient) == ["#222222 #111111: a with .x"]
}

test "a theme overrides a box's own variable" {
  expect found(`.btn { --bg: #fff; background: var(--bg) } .soft { --bg: #ddd }`, :surface)
    == ["#dddddd #ffffff!: .btn with .soft against the page"]
}

test "a component that sets and uses a variable is no theme of another that does" {
  source = `.a { --c: #111; color: red } .a:hover { color: var(--c) } .a-big { --c: #222 } `
    + `.b { --c: #333; color: blue } .b:hover { color: var(--c) }`
  expect found(source, :state) == [
    "#333333 #0000ff: .b:hover against .b",
    "#222222 #ff0000: .a:hover with .a-big against .a",
    "#111111 #ff0000: .a:hover against .a",
  ]
}

test "a variable gives way to its fallback, or to its initial value" {
  rules = each(
    `a { background: var(--a, #ddd) }`,
    `a { --a: var(--b); --b: var(--a); background: var(--a, #ddd) }`,
    `@property --a { initial-value: #ddd } a { background: var(--a, #ccc) }`,
  )
  expect found(rules, :surface).map(it => it.first_bytes(7)) == ["#dddddd"]
}

test "a color that's left as written counts" {
  expect found(`a { background: #ddd \9 }`, :surface) == ["#dddddd! #ffffff!: a against the page"]
}

test "a background that can't be measured makes no difference, in front or behind" {
  unknown = each(
    "url(a.png)",
    "var(--elsewhere)",
    "color-mix(in srgb, #ccc, #eee)",
    "rgb(1 2 3 / var(--o))",
    "ButtonFace",
    "currentColor",
  )
  expect found(".a \{ background: {unknown} } .a p \{ background: #ddd }", :surface) == []
}

test "variables that double at each step are given up on" {
  steps = List.filled_by(60, i => "--v{i}: var(--v{i + 1}) var(--v{i + 1});").join(" ")
  expect found("a \{ {steps} --v60: #ddd; background: var(--v0) }", :surface) == []
}

test "an edge is against its own box's background, or else the one behind" {
  edge = each(
    "border: 1px solid #ddd",
    "border-left: var(--elsewhere) solid #ddd",
    "border-block-end-color: #ddd",
    "border-color: transparent #ddd",
    "outline: #ddd dotted",
    "--line: 1px solid #ddd; border-inline: var(--line)",
    "border: 1px solid red; border-color: #ddd",
  )
  expect found("a \{ background: #eee; {edge} }", :edge) == ["#dddddd #eeeeee: a"]
  expect found("a \{ background: #eee } a b \{ {edge} }", :edge) == ["#dddddd #eeeeee: a b"]
  expect found("a \{ {edge} }", :edge) == ["#dddddd #ffffff!: a"]
}

test "each side of a border has its own color, and one that's taken away has none" {
  sides = `a { background: #eee; border-color: #111 #222 #333; `
  expect found(sides + `border-top: 0 }`, :edge) == ["#333333 #eeeeee: a", "#222222 #eeeeee: a"]
  expect found(sides + `border-inline: none; border-bottom-color: #444 }`, :edge)
    == ["#444444 #eeeeee: a", "#111111 #eeeeee: a"]
  expect found(sides + `border: 1px solid }`, :edge) == []
}

test "an edge meets the background of each state, and is laid over it" {
  expect found(`a { border: solid #0001; background: #eee } a:hover { background: #ddd }`, :edge)
    == ["#00000011/#eeeeee #eeeeee: a", "#00000011/#dddddd #dddddd: a:hover"]
}

test "only neighboring stops of one gradient are compared" {
  value = each(
    "background: linear-gradient(to top, #111 5%, 30%, #222, #333), radial-gradient(#444, #555) #666",
    "--a: #111 0, #222; --b: #333; background-image: linear-gradient(var(--a), var(--b) var(--at)), linear-gradient(#444, #555)",
    "border-image: conic-gradient(#111, #222, #333, color-mix(in srgb, red, tan), #444, #555) 1",
    "--unused: linear-gradient(#111, #222, #333, var(--elsewhere), #444, #555)",
  )
  expect found("a \{ {value} }", :gradient)
    == ["#111111 #222222: a", "#222222 #333333: a", "#444444 #555555: a"]
}

test "a variable can be a stop twice" {
  expect found(
    `a { --a: #111; background: linear-gradient(var(--a), #222, var(--a), #333) }`,
    :gradient,
  ) == ["#111111 #222222: a", "#222222 #111111: a", "#111111 #333333: a"]
}

test "see-through stops are laid over the box's color, or what's behind it" {
  expect found(`a { background: linear-gradient(#0001, #0002) #eee }`, :gradient)
    == ["#00000011/#eeeeee #00000022/#eeeeee: a"]
  expect found(
    `body { background: #eee } a { background: linear-gradient(#ddd, transparent) }`,
    :gradient,
  ) == ["#dddddd #eeeeee: a"]
  expect found(
    `body { background: url(a.png) } a { background: linear-gradient(#ccc, #ddd, #0001) }`,
    :gradient,
  ) == ["#cccccc #dddddd: a"]
}

test "stops that are left as written count" {
  expect found(`a { background: linear-gradient(oklch(1 0 0), #eee) }`, :gradient)
    == ["#ffffff! #eeeeee: a"]
}

test "a state is the same selector with a pseudo-class, a class or an attribute added" {
  state = each(".tab:hover", ".tab.active", ".tab[disabled]", ".tab:not(.on)")
  property = each("color", "background", "border-left-color")
  expect found(".tab \{ {property}: #eee } {state} \{ {property}: #ddd }", :state)
    == ["#dddddd #eeeeee: {state} against .tab"]
}

test "a state may be added to any step, and the color may come from a wider selector" {
  (base, state) = each(
    (".card .title", ".card:hover .title"),
    (".title", ".card:hover .title"),
    (".tab", ".nav .tab:hover"),
    (".tab", ".tab:not(.off):hover"),
    (".on", ".tab.on"),
    (".tab", ".nav .on.tab"),
    ("a::after", "a:hover::after"),
    ("body", "body.busy"),
    (":is(.tab, .pill)", ":where(.tab):hover"),
  )
  expect found("{base} \{ color: #eee } {state} \{ color: #ddd }", :state).map(it => it.cut(':').0)
    == ["#dddddd #eeeeee"]
}

test "a selector isn't a state of another unless it adds a pseudo-class, a class or an attribute" {
  other = each(".other:hover", ".tab-big", ".tab::after", ".tab .icon", ".nav .tab", ".tab#home")
  expect found(".tab \{ color: #eee } {other} \{ color: #ddd }", :state) == []
  expect found(
    `* { color: #eee } a { color: #111 } .b { color: #111 } .b:hover { color: #ddd }`,
    :state,
  ) == ["#dddddd #111111: .b:hover against .b"]
}

test "a state is compared only in the same property, and only where its color wins" {
  rules = each(
    `a { color: #eee } a:hover { background: #ddd }`,
    `a { border-top: solid #eee } a:hover { border-bottom: solid #ddd }`,
    `a { color: #eee !important } a:hover { color: #ddd }`,
    `a { color: #0008; background: #eee } a:hover { color: #0008; background: url(a.png) }`,
    `a { color: #eee } a:hover { color: var(--elsewhere) }`,
  )
  expect found(rules, :state) == []
}

test "text that's inherited counts, and a background that only shows through doesn't" {
  expect found(
    `body { color: #111; background: #eee } p:hover { color: #222; background: #ddd }`,
    :state,
  ) == ["#222222 #111111: p:hover against p"]
}

test "a state may change just a variable, or just one longhand" {
  rules = each(
    `.b { --c: #eee; background: var(--c) } .b:hover { --c: #ddd }`,
    `.b { border: solid var(--c) } .b-soft { --c: #eee } .b-soft:hover { --c: #ddd }`,
    `.b { --c: red; --h: red; color: var(--c) } .b:hover { color: var(--h) } .soft { --c: #eee; --h: #ddd }`,
    `.b { background: #eee; &:hover { background-color: #ddd } }`,
    `.b { color: #eee } .b:disabled { -webkit-text-fill-color: #ddd }`,
  )
  expect found(rules, :state).map(it => it.cut(':').0) == ["#dddddd #eeeeee"]
}

test "a theme's states are compared with its own, and a theme of the page is no state" {
  theme = each(".dark", "body.dark", ":root[data-theme=dark]")
  source = ":root \{ --a: #eee; --b: #ddd } {theme} \{ --a: #111; --b: #222 } "
    + `body, a { background: var(--a) } a:hover { background: var(--b) }`
  expect found(source, :state)
    == ["#dddddd #eeeeee: a:hover against a", "#222222 #111111: a:hover with {theme} against a"]
}

test "a state's see-through colors are laid over what's behind them" {
  expect found(`tr { background: #0001 } tr:hover { background: #0002 }`, :state)
    == ["#00000022/#ffffff! #00000011/#ffffff!: tr:hover against tr"]
  expect found(`a { color: #0008; background: #eee } a:hover { color: #000 }`, :state)
    == ["#000000 #00000088/#eeeeee: a:hover against a"]
}

test "two gradients with as many stops are compared stop by stop" {
  base = `a { background: linear-gradient(#111, #eee) } `
  expect found(base + `a:hover { background: linear-gradient(#222, #ddd) }`, :state)
    == ["#dddddd #eeeeee: a:hover against a", "#222222 #111111: a:hover against a"]
  expect found(base + `a:hover { background: #ddd }`, :state)
    == ["#dddddd #eeeeee: a:hover against a", "#dddddd #111111: a:hover against a"]
}

test gap_text {
  0.0   => "0.0"
  0.97  => "0.9"
  1.0   => "1.0"
  1.38  => "1.4"
  2.999 => "2.9"
  3.97  => "4.0"
}

const scraps = [
  "a", ".b", ".b-c", "-", ".", ":", ":hover", "::after", "[x]", "[", "body", ":root", "*", " ",
  ">", "+", "&", "é", ":is(", ":not(", ")", ",", `{`, "}", `{color:#111}`, `{background:#eee}`,
  `{background:#0001}`, `{border:solid var(--x)}`, `{--x:#ddd}`,
  `{--x:linear-gradient(var(--x),#111)}`,
  `{border-color:}`,
]

test "however odd the selectors, each difference has a place, and rests on opaque colors" (
  picks: List<u8>,
) {
  source = picks.map(pick => scraps[Int(pick) % scraps.size]).join("")
  for difference, about in differences_in(source) {
    expect not about.places.is_empty()
    expect [difference.first, difference.second].all(
      it => (it.under.last() else it.ink).color.alpha() == 255
    )
  }
}

test "a selector that's too long to compare is set against the page" {
  long = ".a ".repeat(40) + "p"
  expect found(".a \{ background: #eee } {long} \{ background: #ddd }", :surface).last()
    == "#dddddd #ffffff!: {long} against the page"
}

test "if there are too many mixes of conditions to try, each condition is still tried alone" {
  rules = List.filled_by(30, i => "@media (m{i}) \{ a \{ --v{i}: rgb({i} 0 0) } }")
  stops = List.filled_by(30, i => "var(--v{i}, #fff)").join(", ")
  source = "a \{ background: linear-gradient({stops}) } {rules.join("")}"
  expect found(source, :surface).size == 30
}
