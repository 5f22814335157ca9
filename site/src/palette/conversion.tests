import ../color/contrast { Level, contrast }
import ../helpers { color }
import ./choices { Keeping }
import ./fixtures { converted, converted_sheet, gray, names_in }
import ./joins { Join }
import ./names { Name }

// A difference that's kept could hide a hole in another rule, so those are tried with None too.
fn at_each_setting(source: Str) -> List<Conversion> {
  sheet = Sheet(source)
  Keeping.all.map(keeping => converted_sheet(sheet, Choices { keeping }))
}

test "colors become variables, and the rest stays as it was" {
  expect converted(`a{color:#FFF ;border:1px solid#fefefe/*é*/}  #fff{fill:rgb(255 0 0)}`).css
    == """
      :root \{
        --white: #ffffff; /* white */
        --red-450: #ff0000; /* medium vivid red */
      }
      a\{color:var(--white) ;border:1px solid var(--white)/*é*/}  #fff\{fill:var(--red-450)}
      """
}

test "the palette follows the imports, and has the file's line endings" {
  expect converted("@import 'a';\r\na \{ color: #000 }\r\n").css
    == "@import 'a';\r\n\r\n:root \{\r\n  --black: #000000; /* black */\r\n}\r\n\r\na \{ color: var(--black) }\r\n"
}

expect converted(`a { top: 0 }`).css == `a { top: 0 }`
expect converted(`:host { color: red }`).css.starts_with(":root, :host")
expect converted(`:root { --white: #fff }`).css.ends_with(`:root { --white: var(--white-2) }`)

test "a name goes with its color into a larger group" {
  var choices = Choices {}
  choices.names.give(color("#fefefe"), "paper")
  expect converted(`a { color: #fff; fill: #fff; stroke: #fefefe }`, choices).css
    .contains("--paper: #ffffff;")
}

// Grays near the edge of 4.5:1, on backgrounds near white, so that merges often matter.
type Shade = u8 where it <= 24

data Sample { text: Shade, tint: Shade, background: Shade, is_error: Bool? }

fn Sample.text_color(self) -> Color {
  colors.rgb(100 + @text, 100 + @text, 100 + @text + @tint / 8)
}

fn Sample.background_color(self) -> Color {
  level = 255 - @background
  colors.rgb(level, level, level)
}

fn between(text: Str, start: Str, end: Str) -> Str {
  (text.cut_text(start).1 else panic("the text has no such part")).cut_text(end).0
}

// Reads a rule's color out of the new stylesheet, as a browser would.
fn painted(css: Str, rule: Int, property: Str) -> Color {
  name = between(between(css, ".r{rule} ", "}"), "{property}: var(", ")")
  color(between(css, "  {name}: ", ";"))
}

test "the promises hold in the text that comes out" (
  samples: List<Sample>,
  tolerance: Shade,
  level: Level,
  keeping: Keeping,
) {
  var source = "", choices = Choices { tolerance: F64(tolerance) / 2.0, level, keeping }
  for i, sample in samples {
    source.add(".r{i} \{ color: {sample.text_color()}; background: {sample.background_color()} }\n")
    if sample.is_error is some(is_error) {
      choices.meanings[sample.text_color()] = Name("is-{is_error}")
    }
  }

  (css, meanings) = (converted(source, choices).css, choices.meanings)
  for i, sample in samples {
    text = painted(css, i, "color")
    if contrast(sample.text_color(), sample.background_color()) >= level.ratio {
      expect contrast(text, painted(css, i, "background")) >= level.ratio
    }

    for j, other in samples[..i] {
      (some(a), some(b)) =
        (meanings.get(sample.text_color()), meanings.get(other.text_color())) else continue
      expect a == b or text != painted(css, j, "color")
    }
  }
}

// Any two grays, so that a pair may be at any level.
data Grays { text: u8, background: u8 }

test "a pair keeps each level that it met, up to the chosen one, through merges and joins" (
  rules: List<Grays>,
  joins: List<(u8, u8)>,
  level: Level,
) {
  var source = ""
  for i, it in rules {
    source.add(".r{i} \{ color: {gray(it.text)}; background: {gray(it.background)} }\n")
  }

  all = rules.flat_map(it => [gray(it.text), gray(it.background)])
  if all.is_empty() { return }
  css = converted(source, Choices {
    tolerance: 15.0,
    level,
    keeping: :nothing,
    joins: joins.map(it => Join {
      from: all[Int(it.0) % all.size],
      into: all[Int(it.1) % all.size],
    }),
  }).css

  for i, it in rules {
    before = contrast(gray(it.text), gray(it.background))
    now = contrast(painted(css, i, "color"), painted(css, i, "background"))
    for ratio in [3.0, 4.5, 7.0] {
      if ratio <= level.ratio and before >= ratio { expect now >= ratio }
    }
  }
}

type Way = plain | variables | on_the_root | in_print | gradient

// T stands for the text, B for the box, and P for the page.
table boxed_rules(way: Way) -> Str {
  :plain       => `body { color: T; background: P } code { background: B }`
  :variables   => `:root { --t: T; --p: P; --b: B } body { color: var(--t); background: var(--p) } code { background: var(--b) }`
  :on_the_root => `html { color: T; background: P } code { color: inherit; background-color: B }`
  :in_print    => `body { color: T; background: blue } code { background: B } @media print { body { background: P } }`
  :gradient    => `body { color: T; background: linear-gradient(blue, P) } code { background: linear-gradient(B, transparent) }`
}

// Its text is close to 4.5:1 on its box.
data Boxed { text: Shade, page: Shade, opacity: Shade }

fn Boxed.colors(self) -> List<Color> {
  (text, page) = (90 + @text, 255 - @page / 2)
  [
    colors.rgb(text, text, text),
    colors.rgb(0, 0, 0).with_alpha(@opacity + 1),
    colors.rgb(page, page, page),
  ]
}

fn contrast_in_box(layers: [Color]) -> F64 {
  contrast(layers[0], distance.painted_on(layers[1], layers[2]))
}

test "the page's text keeps its contrast on a see-through box, whichever of the three colors is tempted" (
  own: Boxed,
  tempting: Boxed,
  way: Way,
) {
  var source = Text(boxed_rules(way))
  for i, letter in ["T", "B", "P"] { source = source.replace(letter, "{own.colors()[i]}") }
  for it in tempting.colors() { source.add(" i \{ border-color: {it} {it} {it} }") }
  if contrast_in_box(own.colors()) < 4.5 { return }
  for conversion in at_each_setting(source) {
    expect contrast_in_box(own.colors().map(it => conversion.merges.targets[it])) >= 4.5
  }
}

const scraps = [
  "#123456", "color:#123456", `a{`, "}", ";", ":", " ", "\r\n", "(", ")", "/*", "*/", "\"", "url(",
  "var(--x,", "@import ", "@media ", "é ", `\ `, ",", "!important ", "rgb(", "\u{feff} ", "&",
  ":is(", "linear-gradient(", "oklch(from ", "--x:",
]

test "however broken the stylesheet, only its colors change" (picks: List<u8>) {
  source = picks.map(pick => scraps[Int(pick) % scraps.size]).join("")
  conversion = converted(source)
  without_palette = if conversion.variables.is_empty() {
    conversion.css
  } else {
    conversion.css.replace_first(conversion.palette_css, "")
  }

  expect without_palette.replace("var(--blue-800)", "#123456") == source
}

test "nearly white text merges with a white page that it only seems to stand on" {
  expect converted(`body { background: #fff } .hero { color: #fefefe }`).css
    .ends_with("color: var(--white) }")
}

test "a color that's left as written is measured as written, though it's merged elsewhere" {
  // The text would have 4.5 on #fcfcfc if it became #707070, but it can't become anything.
  source = `a { color: #767676 \9; background: #fff } b { border-color: #707070 #707070 #fcfcfc #fcfcfc; fill: #767676 }`
  expect converted(source).css.contains(`a { color: #767676 \9; background: var(--white) }`)
}

test "a declaration that browsers skip gets no variable, so the one before it still shows" {
  skipped = each(
    "background: radial-gradient(center, ellipse cover, #123, #345)",
    "background: -webkit-linear-gradient(to bottom, #123, #345)",
    "border: 1px soild red",
    "border-color: 1px solid #ccc",
    "font: #333 12px Arial",
  )
  expect converted("a \{ color: #fff; background: #123; {skipped} }").css.contains(skipped)
}

// #767676 on white just passes. The rule that's added here tempts each toward a color that fails.
fn keeps_gray_on_white(source: Str) -> Bool {
  tempting =
    `i { border-color: #777 #777 #777 #777; border-color: #f8f8f8 #f8f8f8 #f8f8f8 #f8f8f8 }`
  (gray, white) = (color("#767676"), color("#fff"))
  at_each_setting(source + tempting)
    .all(it => contrast(it.merges.targets.get(gray) else gray, it.merges.targets[white]) >= 4.5)
}

expect not keeps_gray_on_white(`a { fill: #767676; stroke: #fff }`)

test "a pair that takes two themes at once keeps its contrast" {
  expect keeps_gray_on_white(
    `p { color: var(--text, #000); background: var(--back, #ccc) } .muted { --text: #767676 } .bright { --back: #fff }`
  )
}

test "text keeps its contrast when a fill color or an initial value paints it" {
  expect keeps_gray_on_white(
    each(
      `input:disabled { -webkit-text-fill-color: #767676; background: #fff }`,
      `@property --text { syntax: "<color>"; inherits: true; initial-value: #767676 } p { color: var(--text, #000); background: #fff }`,
    )
  )
}

test "a rule that only another browser reads doesn't hide a pair" {
  expect keeps_gray_on_white(
    `a { color: #767676 } a { background: #fff } a, a:-moz-focusring { color: #000 }`
  )
}

test "text keeps its contrast with what shows through its background" {
  background = each(
    "rgba(0, 0, 0, 0)",
    "#fff1",
    "url(icon.png) no-repeat",
    "linear-gradient(transparent, #ccc)",
  )
  expect keeps_gray_on_white(
    "body \{ background: #fff } a \{ color: #767676; background: {background} }"
  )
}

test "a pair keeps its contrast when its halves are under two selectors for the same element" {
  expect keeps_gray_on_white(
    each(
      `.btn { color: #767676 } .nav .btn { background: #fff }`,
      `A:link { color: #767676 } a:link { background: #fff }`,
      `[type=text] { color: #767676 } input[type="text"] { background: #fff }`,
      `a:after { color: #767676 } a::after { background: #fff }`,
      `a { color: #767676 !important } a:hover { color: #000; background: #fff }`,
      `BODY { background: #fff } a { color: #767676 }`,
    )
  )
}

test "the palette doesn't cut off an import, and reaches the elements that use it" {
  expect converted(`@-ms-viewport { width: device-width } @import "a.css"; a { color: red }`).css
    .starts_with(`@-ms-viewport { width: device-width } @import "a.css";`)
  expect converted(`::slotted(a) { color: red }`).css.starts_with(":root, :host")
  expect converted(`@namespace "http://www.w3.org/2000/svg"; a { fill: red }`).css
    .contains("*|*:root")
}

test "a color that means both error and warning doesn't share a name with success" {
  both = `.error{color:#b45a1e} .warning-icon{color:#b45a1e} `
  expect names_in(both + `.success{color:#b65c1e}`) == ["brown-500", "success-500"]
  expect names_in(both + `.note{color:#b65c1e}`) == ["brown-500", "brown-500"]
}

const meaning_selectors = [".error", ".ok", ".warn", ".info"]

// Each bit of `mix` picks one meaning.
fn selectors_for(mix: Int) -> List<Text> {
  var selectors: List<Text> = [".plain"]
  for bit, selector in meaning_selectors {
    if (mix >> bit) & 1 == 1 { selectors.push(selector) }
  }

  selectors
}

test "two close colors share a name just if they mean the same, or one means nothing" {
  (first, second) = (each(0..16), each(0..16))
  source = selectors_for(first).map(it => "{it} \{ fill: #b45a1e }").join("")
    + "{selectors_for(second).reversed().join(", ")} \{ fill: #b65c1e }"
  names = names_in(source)
  expect (names[0] == names[1]) == (first == second or first == 0 or second == 0)
}

test "a tint is kept, whichever meanings it has" {
  mix = each(0..16)
  names = names_in(
    "a \{ border-color: #f9f9f9 #f9f9f9 } {selectors_for(mix).join(", ")} \{ fill: #fef8f7 }"
  )
  expect (names[0] == names[1]) == (mix == 0)
}

test "text keeps its contrast on a stop that's left as written" {
  rest = `; background: linear-gradient(oklch(1 0 0), black) } i { border-color: #777 #777 #777 }`
  expect converted(`a { color: #767676` + rest).css.contains("--gray-500: #767676;")
}

test "faint text doesn't merge with its own card, but still does with the page" {
  expect names_in(`.card{background:#fff} .card .mark{color:#f6f6f6}`) == ["white", "gray-50"]
  expect names_in(`body{background:#fff} .mark{color:#f6f6f6}`) == ["white", "white"]
}

// Whether two faint shades stay apart, whichever is the text and whichever selector sets it.
fn stays_visible(outer: Str, inner: Str, around: Str, is_text_inside: Bool) -> Bool {
  (first, second) = if is_text_inside { ("background", "color") } else { ("color", "background") }
  source = "{outer} \{ {first}: #fff } {inner} \{ {second}: #f6f6f6 } {around}"
  at_each_setting(source).all(it => it.names[color("#fff")] != it.names[color("#f6f6f6")])
}

// These tempt both shades toward a third, or find the same pair on the page, before or after.
const surroundings = [
  "",
  `i { border-color: #fafafa #fafafa #fafafa }`,
  `body { background: #fff } a { color: #f6f6f6 }`,
]

test "text never merges with a background by way of a selector that the other begins with" {
  (outer, inner) = each(
    (".card", ".card .mark"),
    (".card", ".card > p a:hover"),
    (".card", ".card-title"),
    (".card", ".nav .card .mark"),
    (".card", "body .card .mark"),
    (":is(.card, .box)", ".box :where(.mark)"),
    ("body.dark", "body.dark .mark"),
  )
  expect stays_visible(outer, inner, each(surroundings), each(true, false))
}

test "it may by way of the page, however the selector begins" {
  (outer, inner) = each(
    ("body", ".mark"),
    (":root", ".mark"),
    ("html", "body"),
    ("body", "body .mark"),
    ("body", "body.home .mark"),
    ("HTML", "html.home .mark"),
  )
  expect not stays_visible(outer, inner, "", each(true, false))
}

test "it may if the pair takes several themes at once" {
  source =
    `p { color: var(--a, #000); background: var(--b, #333) } .x { --a: #f6f6f6 } .y { --b: #fff }`
  expect Set.of(names_in(source)).size == 3
}

// The value of each color, in the order of the source.
fn values_in(source: Str, choices: Choices = Choices {}) -> Text {
  converted(source, choices).merges.targets.values().map(it => "{it}").join(" ")
}

const keeping_nothing = Choices { keeping: :nothing }

test "a state that reached the setting stays apart" {
  source = `.pager{color:#fbfbfb} .pager:hover{color:#f5f5f5}`
    .replace(":hover", each(":hover", ".active"))
    .replace("color", each("color", "background"))
  expect values_in(source) == "#fbfbfb #f5f5f5"
  expect values_in(source, keeping_nothing) == "#fbfbfb #fbfbfb"
}

test "one that didn't reach it merges, and so does another selector's color" {
  source = `.pager{color:#fbfbfb} .pager:hover{color:#f5f5f5}`
  expect values_in(source, Choices { keeping: :two }) == "#fbfbfb #fbfbfb"
  expect values_in(source.replace(".pager:hover", ".other:hover")) == "#fbfbfb #fbfbfb"
}

test "the colors of a surface may still join others" {
  source = `body{background:#fff} code{background:#f4f4f4} pre{background:#f3f3f3} .menu{background:#fefefe}`
  expect values_in(source) == "#ffffff #f4f4f4 #f4f4f4 #ffffff"
  expect values_in(source, keeping_nothing) == "#ffffff #ffffff #ffffff #ffffff"
}

test "a surface stays off the white of a page that has no background" {
  expect values_in(`code{background:#f4f4f4} .z{fill:#fff;stroke:#fff}`).starts_with("#f4f4f4 ")
}

test "an edge and a gradient are kept" {
  source = `pre{background:#1f2d3d;border:1px solid #1b2434} .bar{background:linear-gradient(#fff,#f2f2f2)}`
  expect values_in(source) == "#1f2d3d #1b2434 #ffffff #f2f2f2"
  expect values_in(source, keeping_nothing) == "#1f2d3d #1f2d3d #ffffff #ffffff"
}

test "a difference may shrink as far as the setting, and its group takes another value to stop there" {
  source = `.a{color:#fff} .a:hover{color:#f4f4f4} .z{fill:#f8f8f8;stroke:#f8f8f8}`
  expect values_in(source, Choices { tolerance: 1.0 }) == "#ffffff #f8f8f8 #f8f8f8"
  expect values_in(source, Choices { tolerance: 1.0, keeping: :two }) == "#ffffff #f4f4f4 #f4f4f4"
}

test "a color that's left as written holds its partner off, though it's merged elsewhere" {
  source = `a{background:linear-gradient(oklch(1 0 0),#f4f4f4)} body{background:#000} .z{fill:#fff;stroke:#fff}`
  expect values_in(source).starts_with("#f4f4f4 ")
}

test "the page can't take the color of a see-through box that's on it" {
  source = `body{background:#f4f4f4} p{background:#e8e8e880} .z{fill:#e8e8e8;stroke:#e8e8e8}`
  expect values_in(source).starts_with("#f4f4f4 ")
  expect values_in(source, keeping_nothing).starts_with("#e8e8e8 ")
}

// A box with one difference of each kind, all near white. Its hover color is a see-through black.
data Box { background: Shade, hover: Shade, border: Shade, stops: (Shade, Shade) }

fn near_white(shade: Shade) -> Color { colors.rgb(255 - shade, 255 - shade, 255 - shade / 2) }

// The two colors of each difference, as they're painted once `value` has replaced each color.
fn Box.differences(self, page: Color, value: fn(Color) -> Color) -> List<(Color, Color)> {
  (behind, background) = (value(page), value(near_white(@background)))
  hover = distance.painted_on(value(distance.black.with_alpha(@hover)), behind)
  (border, from, to) =
    (value(near_white(@border)), value(near_white(@stops.0)), value(near_white(@stops.1)))
  [
    (hover, background), (background, behind), (hover, behind), (border, background),
    (border, hover), (from, to), (from, background), (to, background),
  ]
}

test "each difference that reached the setting still does, in the text that comes out" (
  boxes: List<Box>,
  page: Shade,
  tolerance: Shade,
  keeping: Keeping,
) {
  minimum = keeping.gap else return
  var source = "body \{ background: {near_white(page)} }\n"
  for i, box in boxes {
    source.add("""
      .b{i} \{ background: {near_white(box.background)}; border: solid {near_white(box.border)} }
      .b{i}:hover \{ background-color: {distance.black.with_alpha(box.hover)} }
      .b{i} p \{ background: linear-gradient({near_white(box.stops.0)}, {near_white(box.stops.1)}) }
      """)
  }

  conversion = converted(source, Choices { tolerance: F64(tolerance) / 2.0, keeping })
  for box in boxes {
    afters = box.differences(near_white(page), it => if it.alpha() == 0 {
      it
    } else {
      color(between(conversion.css, "  --{conversion.names[it]}: ", ";"))
    })

    for i, (a, b) in box.differences(near_white(page), it => it) {
      if distance.distance(a, b) >= minimum {
        expect distance.distance(afters[i].0, afters[i].1) >= minimum
      }
    }
  }
}

test "a color with no opacity is left alone, and a faint shadow doesn't merge into it" {
  clear =
    ` .b{border:1px solid #0000} .c{border:1px solid rgba(255,255,255,0)} .d{fill:rgba(0,0,0,.001)}`
  expect converted(`.a{box-shadow:0 1px 2px #0000000d}` + clear).css == """
    :root \{
      --black-a5: #0000000d; /* black, 5% opaque */
    }
    .a\{box-shadow:0 1px 2px var(--black-a5)}{clear}
    """
}

const clear_spellings = [
  "#0000", "#F0A1B200", "rgba(255,255,255,0)", "rgb(0 0 0 / .001)", "hsl(9 80% 50% / 0%)",
  "rgb(1 2 3 / none)", "color(display-p3 .2 .4 .6 / 0)",
]

const clear_places = [
  "color: §", "background: §", "background-color: §", "border: 1px solid §", "border-color: § #eee",
  "box-shadow: 0 0 §, 0 0 #0000000d", "background: linear-gradient(§, #eee)",
  "background: linear-gradient(§, §)", "--a: §; background: var(--a)", "color: light-dark(§, #777)",
  "color: color-mix(in srgb, §, #777)", "fill: rgb(from § r g b / var(--o))", `fill: § \9`,
]

test "however a color with no opacity is spelled, all comes out as it does for `transparent`" {
  source =
    `body { color: #767676; background: #fff } a { background: #f4f4f4 } a:hover { ¶ }`.replace(
      "¶",
      each(clear_places),
    )
  spelling = each(clear_spellings)
  (sheet, model) = (Sheet(source.replace("§", spelling)), Sheet(source.replace("§", "transparent")))
  expect sheet.pairs == model.pairs and sheet.differences == model.differences
  expect sheet.left_as_written.map(it => it.reason) == model.left_as_written.map(it => it.reason)
  expect converted_sheet(sheet).css == converted_sheet(model).css.replace("transparent", spelling)
}
