import ./values { colors_in }

// Each color as it's written, what it was read as, and any reason to leave it as written.
fn found_in(source: Str) -> List<Text> {
  settings = read_styles(source).flat_map(style => style.settings)
  settings.flat_map(setting => colors_in(setting.terms)).map(it => {
    reason = if it.left_for is some(why) { " {why.name}" } else { "" }
    "{source[it.start..it.end]} {it.color}{reason}"
  })
}

fn found(declarations: Str) -> List<Text> { found_in("a \{ {declarations} }") }

test "every notation is read as the same color" {
  text = each(
    "#F00",
    "#ff0000ff",
    "RED",
    "rgb(255, 0, 0)",
    "rgba(100% 0% 0% / 1)",
    "hsl(0deg /* hot */ 100% 50%)",
    "hwb(0 0% 0%)",
  )
  expect found("color: {text}") == ["{text} #ff0000"]
}

test "a word is a color in each kind of property that takes one" {
  declaration = each(
    "accent-color: tan",
    "background: tan",
    "border-top: tan",
    "outline: tan",
    "text-shadow: 0 0 tan",
    "-webkit-text-stroke: tan",
    "fill: tan",
    "backdrop-filter: drop-shadow(0 0 tan)",
    "mask: linear-gradient(tan, transparent)",
    "list-style-image: linear-gradient(tan, transparent)",
    "text-decoration: tan",
    "text-emphasis: tan",
    "column-rule: tan",
    "caret: tan",
  )
  expect found(declaration) == ["tan #d2b48c"]
}

test "colors are found inside other functions" {
  expect found("background: linear-gradient(tan 5%, var(--x, #123))")
    == ["tan #d2b48c", "#123 #112233"]
  expect found("color: color-mix(in srgb, red, light-dark(#fff, #000))").size == 3
  expect found("color: var(--light, #123) var(--dark, #456)") == ["#123 #112233", "#456 #445566"]
}

test "things that only look like colors are passed over" {
  expect found_in(`#fff, .red { top: 0 } @supports (color: red) { #bad:hover { top: 0 } }`) == []
  expect found(`content: "#fff"; fill: url(#abc); mask: url("red"); /* color: red */`) == []
  expect found("font-family: Arial Black; animation: red 1s; grid-area: gold") == []
  expect found("color: transparent; fill: currentColor; background: rgb(var(--x) / 50%)") == []
}

test "a name in a variable is a color only if nothing uses it otherwise" {
  expect found("--a: tan; --font: Arial Black") == ["tan #d2b48c"]
  expect found("--a: 0 0 2px tan; --b: var(--a); box-shadow: var(--b)") == ["tan #d2b48c"]
  expect found("--a: tan; --b: var(--a) var(--b); animation-name: var(--b)") == []
}

test "a variable's initial value doesn't pass on how that variable is used" {
  use = each("animation: var(--a)", `@container style(--a: 1) { top: 0 }`)
  expect found_in("@property --a \{ initial-value: var(--b) } a \{ --b: tan; {use} }")
    == ["tan #d2b48c"]
}

test "a color with several reasons to be left as written has the first of them" {
  stop = `linear-gradient(var(--a), transparent); fill: hsl(from var(--a) h s 40%)`
  query = `@container style(--a: 1) { top: 0 }`
  (source, reason) = each(
    (`@page { color: color(display-p3 0 1 0) \9 }`, "wide_gamut"),
    (`@page { color: red \9 } @import "a";`, "descriptor"),
    (`::-moz-selection { color: red \9 } @import "a";`, "unrecognized"),
    ("::-moz-selection \{ --a: red; {query} } @import 'a';", "before_import"),
    ("a \{ --a: lab(50 20 20); background: {stop}; {query} }", "queried"),
    ("a \{ --a: lab(50 20 20); background: {stop} }", "gradient_stop"),
  )
  expect found_in(source).map(it => it.cut_last(' ').1 else "") == [reason]
}

test "a color is left as written where a variable would change what it does" {
  expect found("color: oklch(0.7 0.35 140)") == ["oklch(0.7 0.35 140) #00c900 wide_gamut"]
  expect found("color: lab(50 20 20)") == ["lab(50 20 20) #9e6956"]
  expect found("background: -o-linear-gradient(#123, transparent)") == ["#123 #112233 unrecognized"]
  expect found("background: linear-gradient(top, #123, transparent)")
    == ["#123 #112233 unrecognized"]
  expect found(`color: #123 \9`) == ["#123 #112233 unrecognized"]
  expect found("filter: progid:DX.gradient(startColorstr=#123)") == ["#123 #112233 unrecognized"]
  expect found_in(`@property --a { initial-value: #123 }`) == ["#123 #112233 descriptor"]
  expect found(each("color: #123 important", "fill: #123 !ie", "fill: #123 top: 0"))
    == ["#123 #112233 unrecognized"]
  expect found(`--a: #123; @container style(--a: #123) { top: 0 }`) == ["#123 #112233 queried"]
  expect found_in(`::-moz-selection { color: #123 } @import "a";`) == ["#123 #112233 before_import"]
  expect found_in(`a { color: #123 } @import "a";`) == ["#123 #112233"]
}

test "a value that's nested too deeply is left alone" {
  expect found("color: {"var(--a, ".repeat(200)}red{")".repeat(200)}; fill: tan") == ["tan #d2b48c"]
}

test "a value that's nested too deeply to judge is left alone" {
  expect found("color: {"light-dark(red, ".repeat(200)}red{")".repeat(200)}; fill: tan")
    == ["tan #d2b48c"]
}

expect found("color: var(--a😀var(--a, #123)); fill: tan") == ["#123 #112233", "tan #d2b48c"]

const rose = "lab(50 20 20)"

test "a stop is left as written just if hex would change the space that its gradient blends in" {
  (declarations, is_left) = each(
    ("background: linear-gradient(§, #123)", true),
    ("mask: url(a), conic-gradient(var(--x, light-dark(§, #123)), #123)", true),
    ("--a: §; --b: var(--a) var(--b); border-image: radial-gradient(var(--b), #123) 1", true),
    ("background: linear-gradient(§, rgb(1 2 3 / var(--o)))", true),
    ("background: linear-gradient(in hsl, §, #123)", false),
    ("background: linear-gradient(§, color(display-p3 0 1 0))", false),
    ("background: linear-gradient(§, oklch(.5 .1 var(--hue)))", false),
    ("--a: §; background: linear-gradient(color-mix(in srgb, var(--a), #123), #123)", false),
    ("background: linear-gradient(#123, #345) §", false),
    ("--a: §; color: var(--a); background: linear-gradient(var(--b), #123)", false),
  )
  reason = if is_left { " gradient_stop" } else { "" }
  all = found(declarations.replace("§", rose))
  expect all.has("{rose} #9e6956{reason}")
  expect all.filter(it => it.starts_with("#123")).all(it => it == "#123 #112233")
}

test "a variable's initial value may leave a gradient without a space" {
  source = `@property --way { initial-value: 90deg } b { --way: in lab } a { background: linear-gradient(var(--way), §, transparent) }`
  expect found_in(source.replace("§", rose)) == ["{rose} #9e6956 gradient_stop"]
}

test "each gradient keeps its own stops, apart from the next one's" {
  value = "linear-gradient(to top, red 5%, tan), radial-gradient(blue, var(--a)) gold"
  terms = read_styles("a \{ background: {value} }")[0].settings[0].terms
  stops = terms.map(term => match term {
    :gradient(parts) => parts.map(part => colors_in([part]).map(it => it.text).join("")).join(",")
    else => "other"
  })

  expect stops == [",red,tan", "blue,", "other"]
}
