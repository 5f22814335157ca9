// No merge drops a pair below a level of contrast that it met.
import colors { Color }
import ../../color/contrast { Level, contrast }
import ../../color/distance { painted_on }
import ../../helpers { color }
import ../choices { Choices, Keeping }
import ../fixtures { Offset, at_each_setting, between, converted, declared_value, gray }
import ../joins { Join }
import ../names { Name }

// #767676 on white just passes. The rule that's added here tempts each toward a color that fails.
fn keeps_gray_on_white(source: Str) -> Bool {
  tempting =
    `i { border-color: #777 #777 #777 #777; border-color: #f8f8f8 #f8f8f8 #f8f8f8 #f8f8f8 }`
  (text, white) = (color("#767676"), color("#fff"))
  at_each_setting(source + tempting)
    .all(it => contrast(it.merges.targets.get(text) else text, it.merges.targets[white]) >= 4.5)
}

expect not keeps_gray_on_white(`a { fill: #767676; stroke: #fff }`)

test "a pair that takes two themes at once keeps its contrast" {
  expect keeps_gray_on_white(
    `p { color: var(--text, #000); background: var(--back, #ccc) } .muted { --text: #767676 } .bright { --back: #fff }`
  )
}

test "text keeps its contrast when a fill color or an initial value paints it" {
  expect keeps_gray_on_white(
    each(
      `input:disabled { -webkit-text-fill-color: #767676; background: #fff }`,
      `@property --text { syntax: "<color>"; inherits: true; initial-value: #767676 } p { color: var(--text, #000); background: #fff }`,
    )
  )
}

test "a rule that only another browser reads doesn't hide a pair" {
  expect keeps_gray_on_white(
    `a { color: #767676 } a { background: #fff } a, a:-moz-focusring { color: #000 }`
  )
}

test "text keeps its contrast with what shows through its background" {
  background = each(
    "rgba(0, 0, 0, 0)",
    "#fff1",
    "url(icon.png) no-repeat",
    "linear-gradient(transparent, #ccc)",
  )
  expect keeps_gray_on_white(
    "body \{ background: #fff } a \{ color: #767676; background: {background} }"
  )
}

test "a pair keeps its contrast when its halves are under two selectors for the same element" {
  expect keeps_gray_on_white(
    each(
      `.btn { color: #767676 } .nav .btn { background: #fff }`,
      `A:link { color: #767676 } a:link { background: #fff }`,
      `[type=text] { color: #767676 } input[type="text"] { background: #fff }`,
      `a:after { color: #767676 } a::after { background: #fff }`,
      `a { color: #767676 !important } a:hover { color: #000; background: #fff }`,
      `BODY { background: #fff } a { color: #767676 }`,
    )
  )
}

test "text keeps its contrast on a stop that's left as written" {
  rest = `; background: linear-gradient(oklch(1 0 0), black) } i { border-color: #777 #777 #777 }`
  expect converted(`a { color: #767676` + rest).css.contains("--gray-500: #767676;")
}

test "a color that's left as written is measured as written, though it's merged elsewhere" {
  // The text would have 4.5 on #fcfcfc if it became #707070, but it can't become anything.
  source = `a { color: #767676 \9; background: #fff } b { border-color: #707070 #707070 #fcfcfc #fcfcfc; fill: #767676 }`
  expect converted(source).css.contains(`a { color: #767676 \9; background: var(--white) }`)
}

// Reads a rule's color out of the new stylesheet, as a browser would.
fn painted(css: Str, rule: Int, property: Str) -> Color {
  declared_value(css, between(between(css, ".r{rule} ", "}"), "{property}: var(", ")"))
}

// Grays near the edge of 4.5:1, on backgrounds near white.
data Sample { text: Offset, tint: Offset, background: Offset, is_error: Bool? }

fn Sample.text_color(self) -> Color {
  colors.rgb(100 + @text, 100 + @text, 100 + @text + @tint / 8)
}

fn Sample.background_color(self) -> Color { gray(255 - @background) }

test "pairs keep their contrast and meanings stay apart, in the text that comes out" (
  samples: List<Sample>,
  tolerance: Offset,
  level: Level,
  keeping: Keeping,
) {
  var source = "", choices = Choices { tolerance: F64(tolerance) / 2.0, level, keeping }
  for i, sample in samples {
    source.add(".r{i} \{ color: {sample.text_color()}; background: {sample.background_color()} }\n")
    if sample.is_error is some(is_error) {
      choices.meanings[sample.text_color()] = Name("is-{is_error}")
    }
  }

  (css, meanings) = (converted(source, choices).css, choices.meanings)
  for i, sample in samples {
    text = painted(css, i, "color")
    if contrast(sample.text_color(), sample.background_color()) >= level.ratio {
      expect contrast(text, painted(css, i, "background")) >= level.ratio
    }

    for j, other in samples[..i] {
      (some(a), some(b)) =
        (meanings.get(sample.text_color()), meanings.get(other.text_color())) else continue
      expect a == b or text != painted(css, j, "color")
    }
  }
}

// Any two grays, so that a pair may be at any level.
data Grays { text: u8, background: u8 }

test "a pair keeps each level that it met, up to the chosen one, through merges and joins" (
  rules: List<Grays>,
  joins: List<(u8, u8)>,
  level: Level,
) {
  var source = ""
  for i, it in rules {
    source.add(".r{i} \{ color: {gray(it.text)}; background: {gray(it.background)} }\n")
  }

  all = rules.flat_map(it => [gray(it.text), gray(it.background)])
  if all.is_empty() { return }
  css = converted(source, Choices {
    tolerance: 15.0,
    level,
    keeping: :nothing,
    joins: joins.map(it => Join {
      from: all[Int(it.0) % all.size],
      into: all[Int(it.1) % all.size],
    }),
  }).css

  for i, it in rules {
    before = contrast(gray(it.text), gray(it.background))
    now = contrast(painted(css, i, "color"), painted(css, i, "background"))
    for ratio in [3.0, 4.5, 7.0] {
      if ratio <= level.ratio and before >= ratio { expect now >= ratio }
    }
  }
}

type Way = plain | variables | on_the_root | in_print | gradient

// T stands for the text, B for the box, and P for the page.
table boxed_rules(way: Way) -> Str {
  :plain       => `body { color: T; background: P } code { background: B }`
  :variables   => `:root { --t: T; --p: P; --b: B } body { color: var(--t); background: var(--p) } code { background: var(--b) }`
  :on_the_root => `html { color: T; background: P } code { color: inherit; background-color: B }`
  :in_print    => `body { color: T; background: blue } code { background: B } @media print { body { background: P } }`
  :gradient    => `body { color: T; background: linear-gradient(blue, P) } code { background: linear-gradient(B, transparent) }`
}

// Its text is close to 4.5:1 on its box.
data Boxed { text: Offset, page: Offset, opacity: Offset }

fn Boxed.colors(self) -> List<Color> {
  (text, page) = (90 + @text, 255 - @page / 2)
  [gray(text), gray(0).with_alpha(@opacity + 1), gray(page)]
}

fn contrast_in_box(layers: [Color]) -> F64 { contrast(layers[0], painted_on(layers[1], layers[2])) }

test "the page's text keeps its contrast on a see-through box, whichever of the three colors is tempted" (
  own: Boxed,
  tempting: Boxed,
  way: Way,
) {
  var source = Text(boxed_rules(way))
  for i, letter in ["T", "B", "P"] { source = source.replace(letter, "{own.colors()[i]}") }
  for it in tempting.colors() { source.add(" i \{ border-color: {it} {it} {it} }") }
  if contrast_in_box(own.colors()) < 4.5 { return }
  for conversion in at_each_setting(source) {
    expect contrast_in_box(own.colors().map(it => conversion.merges.targets[it])) >= 4.5
  }
}
