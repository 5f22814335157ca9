import ../color/contrast { Level, contrast }
import ../helpers { color }
import ./meanings { guess_meanings }

fn converted(source: Str, choices: Choices = Choices {}) -> Text {
  convert(Sheet(source), choices, Map()).css
}

test "colors become variables, and the rest stays as it was" {
  expect converted(`a{color:#FFF ;border:1px solid#fefefe/*é*/}  #fff{fill:rgb(255 0 0)}`) == """
    :root \{
      --white: #ffffff; /* white */
      --red-450: #ff0000; /* medium vivid red */
    }
    a\{color:var(--white) ;border:1px solid var(--white)/*é*/}  #fff\{fill:var(--red-450)}
    """
}

test "the palette follows the imports, and has the file's line endings" {
  expect converted("@import 'a';\r\na \{ color: #000 }\r\n")
    == "@import 'a';\r\n\r\n:root \{\r\n  --black: #000000; /* black */\r\n}\r\n\r\na \{ color: var(--black) }\r\n"
}

expect converted(`a { top: 0 }`) == `a { top: 0 }`
expect converted(`:host { color: red }`).starts_with(":root, :host")
expect converted(`:root { --white: #fff }`).ends_with(`:root { --white: var(--white-2) }`)

test "a name goes with its color into a larger group" {
  var choices = Choices {}
  choices.names[color("#fefefe")] = "paper"
  expect converted(`a { color: #fff; fill: #fff; stroke: #fefefe }`, choices)
    .contains("--paper: #ffffff;")
}

// Grays near the edge of 4.5:1, on backgrounds near white, so that merges often matter.
type Shade = u8 where it <= 24

data Sample { text: Shade, tint: Shade, background: Shade, is_error: Bool? }

fn Sample.text_color(self) -> Color {
  colors.rgb(100 + @text, 100 + @text, 100 + @text + @tint / 8)
}

fn Sample.background_color(self) -> Color {
  level = 255 - @background
  colors.rgb(level, level, level)
}

fn between(text: Str, start: Str, end: Str) -> Str {
  (text.cut_text(start).1 else panic("the text has no such part")).cut_text(end).0
}

// Reads a rule's color out of the new stylesheet, as a browser would.
fn painted(css: Str, rule: Int, property: Str) -> Color {
  name = between(between(css, ".r{rule} ", "}"), "{property}: var(", ")")
  color(between(css, "  {name}: ", ";"))
}

test "the promises hold in the text that comes out" (
  samples: List<Sample>,
  tolerance: Shade,
  level: Level,
) {
  var source = "", meanings = Map<Color, Meanings>()
  for i, sample in samples {
    source.add(".r{i} \{ color: {sample.text_color()}; background: {sample.background_color()} }\n")
    if sample.is_error is some(is_error) {
      meanings[sample.text_color()] = Set.of([Name("is-{is_error}")])
    }
  }

  css = convert(Sheet(source), Choices { tolerance: F64(tolerance) / 2.0, level }, meanings).css

  for i, sample in samples {
    text = painted(css, i, "color")
    if contrast(sample.text_color(), sample.background_color()) >= level.ratio {
      expect contrast(text, painted(css, i, "background")) >= level.ratio
    }

    for j, other in samples[..i] {
      (some(a), some(b)) =
        (meanings.get(sample.text_color()), meanings.get(other.text_color())) else continue
      expect a == b or text != painted(css, j, "color")
    }
  }
}

type Way = plain | variables | on_the_root | in_print | gradient

// T stands for the text, B for the box, and P for the page.
table boxed_rules(way: Way) -> Str {
  :plain       => `body { color: T; background: P } code { background: B }`
  :variables   => `:root { --t: T; --p: P; --b: B } body { color: var(--t); background: var(--p) } code { background: var(--b) }`
  :on_the_root => `html { color: T; background: P } code { color: inherit; background-color: B }`
  :in_print    => `body { color: T; background: blue } code { background: B } @media print { body { background: P } }`
  :gradient    => `body { color: T; background: linear-gradient(blue, P) } code { background: linear-gradient(B, transparent) }`
}

// Its text is close to 4.5:1 on its box.
data Boxed { text: Shade, page: Shade, opacity: Shade }

fn Boxed.colors(self) -> List<Color> {
  (text, page) = (90 + @text, 255 - @page / 2)
  [
    colors.rgb(text, text, text),
    colors.rgb(0, 0, 0).with_alpha(@opacity + 1),
    colors.rgb(page, page, page),
  ]
}

fn contrast_in_box(layers: [Color]) -> F64 {
  contrast(layers[0], distance.painted_on(layers[1], layers[2]))
}

test "the page's text keeps its contrast on a see-through box, whichever of the three colors is tempted" (
  own: Boxed,
  tempting: Boxed,
  way: Way,
) {
  var source = Text(boxed_rules(way))
  for i, letter in ["T", "B", "P"] { source = source.replace(letter, "{own.colors()[i]}") }
  for it in tempting.colors() { source.add(" i \{ border-color: {it} {it} {it} }") }
  targets = convert(Sheet(source), Choices {}, Map()).merges.targets
  if contrast_in_box(own.colors()) >= 4.5 {
    expect contrast_in_box(own.colors().map(it => targets[it])) >= 4.5
  }
}

const scraps = [
  "#123456", "color:#123456", `a{`, "}", ";", ":", " ", "\r\n", "(", ")", "/*", "*/", "\"", "url(",
  "var(--x,", "@import ", "@media ", "é ", `\ `, ",", "!important ", "rgb(", "\u{feff} ", "&",
  ":is(", "linear-gradient(", "oklch(from ", "--x:",
]

test "however broken the stylesheet, only its colors change" (picks: List<u8>) {
  source = picks.map(pick => scraps[Int(pick) % scraps.size]).join("")
  conversion = convert(Sheet(source), Choices {}, Map())
  without_palette = if conversion.variables.is_empty() {
    conversion.css
  } else {
    conversion.css.replace_first(conversion.palette_css, "")
  }

  expect without_palette.replace("var(--blue-800)", "#123456") == source
}

test "nearly white text merges with a white page that it only seems to stand on" {
  expect converted(`body { background: #fff } .hero { color: #fefefe }`)
    .ends_with("color: var(--white) }")
}

test "a color that's left as written is measured as written, though it's merged elsewhere" {
  // The text would have 4.5 on #fcfcfc if it became #707070, but it can't become anything.
  source = `a { color: #767676 \9; background: #fff } b { border-color: #707070 #707070 #fcfcfc #fcfcfc; fill: #767676 }`
  expect converted(source).contains(`a { color: #767676 \9; background: var(--white) }`)
}

test "a declaration that browsers skip gets no variable, so the one before it still shows" {
  skipped = each(
    "background: radial-gradient(center, ellipse cover, #123, #345)",
    "background: -webkit-linear-gradient(to bottom, #123, #345)",
    "border: 1px soild red",
    "border-color: 1px solid #ccc",
    "font: #333 12px Arial",
  )
  expect converted("a \{ color: #fff; background: #123; {skipped} }").contains(skipped)
}

// #767676 on white just passes. The rule that's added here tempts each toward a color that fails.
fn keeps_gray_on_white(source: Str) -> Bool {
  tempting =
    `i { border-color: #777 #777 #777 #777; border-color: #f8f8f8 #f8f8f8 #f8f8f8 #f8f8f8 }`
  targets = convert(Sheet(source + tempting), Choices {}, Map()).merges.targets
  (gray, white) = (color("#767676"), color("#fff"))
  contrast(targets.get(gray) else gray, targets[white]) >= 4.5
}

expect not keeps_gray_on_white(`a { fill: #767676; stroke: #fff }`)

test "a pair that takes two themes at once keeps its contrast" {
  expect keeps_gray_on_white(
    `p { color: var(--text, #000); background: var(--back, #ccc) } .muted { --text: #767676 } .bright { --back: #fff }`
  )
}

test "text keeps its contrast when a fill color or an initial value paints it" {
  expect keeps_gray_on_white(
    each(
      `input:disabled { -webkit-text-fill-color: #767676; background: #fff }`,
      `@property --text { syntax: "<color>"; inherits: true; initial-value: #767676 } p { color: var(--text, #000); background: #fff }`,
    )
  )
}

test "a rule that only another browser reads doesn't hide a pair" {
  expect keeps_gray_on_white(
    `a { color: #767676 } a { background: #fff } a, a:-moz-focusring { color: #000 }`
  )
}

test "text keeps its contrast with what shows through its background" {
  background = each(
    "rgba(0, 0, 0, 0)",
    "#fff1",
    "url(icon.png) no-repeat",
    "linear-gradient(transparent, #ccc)",
  )
  expect keeps_gray_on_white(
    "body \{ background: #fff } a \{ color: #767676; background: {background} }"
  )
}

test "a pair keeps its contrast when its halves are under two selectors for the same element" {
  expect keeps_gray_on_white(
    each(
      `.btn { color: #767676 } .nav .btn { background: #fff }`,
      `A:link { color: #767676 } a:link { background: #fff }`,
      `[type=text] { color: #767676 } input[type="text"] { background: #fff }`,
      `a:after { color: #767676 } a::after { background: #fff }`,
      `a { color: #767676 !important } a:hover { color: #000; background: #fff }`,
      `BODY { background: #fff } a { color: #767676 }`,
    )
  )
}

test "the palette doesn't cut off an import, and reaches the elements that use it" {
  expect converted(`@-ms-viewport { width: device-width } @import "a.css"; a { color: red }`)
    .starts_with(`@-ms-viewport { width: device-width } @import "a.css";`)
  expect converted(`::slotted(a) { color: red }`).starts_with(":root, :host")
  expect converted(`@namespace "http://www.w3.org/2000/svg"; a { fill: red }`).contains("*|*:root")
}

// The name of each color, with the meanings guessed as they are on the page.
fn names_in(source: Str) -> List<Text> {
  sheet = Sheet(source)
  convert(sheet, Choices {}, guess_meanings(sheet)).names.values()
}

test "a color that means both error and warning doesn't share a name with success" {
  both = `.error{color:#b45a1e} .warning-icon{color:#b45a1e} `
  expect names_in(both + `.success{color:#b65c1e}`) == ["brown-500", "success-500"]
  expect names_in(both + `.note{color:#b65c1e}`) == ["brown-500", "brown-500"]
}

const meaning_selectors = [".error", ".ok", ".warn", ".info"]

// Each bit of `mix` picks one meaning.
fn selectors_for(mix: Int) -> List<Text> {
  var selectors: List<Text> = [".plain"]
  for bit, selector in meaning_selectors {
    if (mix >> bit) & 1 == 1 { selectors.push(selector) }
  }

  selectors
}

test "two close colors share a name just if they mean the same, or one means nothing" {
  (first, second) = (each(0..16), each(0..16))
  source = selectors_for(first).map(it => "{it} \{ fill: #b45a1e }").join("")
    + "{selectors_for(second).reversed().join(", ")} \{ fill: #b65c1e }"
  names = names_in(source)
  expect (names[0] == names[1]) == (first == second or first == 0 or second == 0)
}

test "a tint is kept, whichever meanings it has" {
  mix = each(0..16)
  names = names_in(
    "a \{ border-color: #f9f9f9 #f9f9f9 } {selectors_for(mix).join(", ")} \{ fill: #fef8f7 }"
  )
  expect (names[0] == names[1]) == (mix == 0)
}

test "text keeps its contrast on a stop that's left as written" {
  rest = `; background: linear-gradient(oklch(1 0 0), black) } i { border-color: #777 #777 #777 }`
  expect converted(`a { color: #767676` + rest).contains("--gray-500: #767676;")
}

test "faint text doesn't merge with its own card, but still does with the page" {
  expect names_in(`.card{background:#fff} .card .mark{color:#f6f6f6}`) == ["white", "gray-50"]
  expect names_in(`body{background:#fff} .mark{color:#f6f6f6}`) == ["white", "white"]
}

// Whether two faint shades stay apart, whichever is the text and whichever selector sets it.
fn stays_visible(outer: Str, inner: Str, around: Str, is_text_inside: Bool) -> Bool {
  (first, second) = if is_text_inside { ("background", "color") } else { ("color", "background") }
  source = "{outer} \{ {first}: #fff } {inner} \{ {second}: #f6f6f6 } {around}"
  names = convert(Sheet(source), Choices {}, Map()).names
  names[color("#fff")] != names[color("#f6f6f6")]
}

// These tempt both shades toward a third, or find the same pair on the page, before or after.
const surroundings = [
  "",
  `i { border-color: #fafafa #fafafa #fafafa }`,
  `body { background: #fff } a { color: #f6f6f6 }`,
]

test "text never merges with a background by way of a selector that the other begins with" {
  (outer, inner) = each(
    (".card", ".card .mark"),
    (".card", ".card > p a:hover"),
    (".card", ".card-title"),
    (".card", ".nav .card .mark"),
    (".card", "body .card .mark"),
    (":is(.card, .box)", ".box :where(.mark)"),
    ("body.dark", "body.dark .mark"),
  )
  expect stays_visible(outer, inner, each(surroundings), each(true, false))
}

test "it may by way of the page, however the selector begins" {
  (outer, inner) = each(
    ("body", ".mark"),
    (":root", ".mark"),
    ("html", "body"),
    ("body", "body .mark"),
    ("body", "body.home .mark"),
    ("HTML", "html.home .mark"),
  )
  expect not stays_visible(outer, inner, "", each(true, false))
}

test "it may if the pair takes several themes at once" {
  source =
    `p { color: var(--a, #000); background: var(--b, #333) } .x { --a: #f6f6f6 } .y { --b: #fff }`
  expect Set.of(names_in(source)).size == 3
}
