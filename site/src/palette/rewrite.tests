// Draws stylesheets in which it's known what's a color, and compares the whole of what comes out.
import ../css/sheet { Sheet }
import ../helpers { color }
import ./choices { Choices }
import ./fixtures { converted_sheet }

// The palette has to follow these.
const heads = [
  "",
  "\u{feff}",
  "/* Red, #f00 */",
  `@charset "utf-8";`,
  `/* tan */ @layer red, blue; @import url(red;#fff) layer(red); @import "#fff";`,
]

// What stands before and after some declarations.
const blocks = [
  (`a{`, "}"),
  ("\r\n#fff, .red > tan:not(#add) \{\r\n", "\r\n}"),
  (`[color=red], a[href="#fff"] { `, " }"),
  (`.color\:red\{ {`, ";}"),
  (`@supports (color: rgb(1 2 3)) { a { `, " } }"),
  (`a { color:hover, #bad { `, " } }"),
  (`a { #face { top: 0 } `, " }"),
  (`@keyframes red { 50.5% { `, " } }"),
]

// Each "§" stands for a color, and "^" marks a gradient's stop. All the rest has to stay, however
// much it looks like a color.
const declarations = [
  "color:§",
  "BACKGROUND-COLOR : § ! important",
  "border-color: § § /* red */ §",
  "border:1px solid/**/§",
  `background: url(red.png#fff), linear-gradient(^§, ^§), url("tan);#fff") §`,
  "background-image: radial-gradient(at top,^§ calc(5% + 1px),transparent,^§)",
  "background: -webkit-gradient(linear, 0 0, 0 100%, from(^§), color-stop(.5, ^§), to(^§))",
  "mask: linear-gradient(in oklab, §, §)",
  "box-shadow: 0 0 1px §, inset 0 0 currentColor",
  "filter: drop-shadow(0 0 §) url(#fade)",
  "fill: var(--red, §)",
  "stroke: light-dark(§, color-mix(in srgb, § 5%, §))",
  "color: rgb(from § r g b / 50%)",
  "--tan: §",
  "--edge: 1px solid §; outline: var(--edge)",
  "--motion: tan; animation: var(--motion) 1s",
  "--face: Arial Black",
  "font: 1em Navy, Arial Black",
  "grid-area: gold; transition: color 1s; counter-reset: red",
  "rotate: calc(tan(1deg) * 1rad); z-index: 123456",
  `content: "#fff; color: red" 'rgb(1 2 3)' "\"; color: red"`,
  "/* color: #fff; */ top: 0",
  "color: transparent; background: Canvas; fill: inherit",
  "border-color: reddish dark-red red2 redé #ffg #12345 #fff-x add xrgb(1 2 3)",
  "background: rgb(var(--channels) / 50%); mask: paint(red), element(#bad)",
  "color: attr(red type(<color>)); fill: env(tan); stroke: theme(colors.red.500)",
  "color-scheme: light tan",
  `--mood: blue; @container style(--mood: blue) { color: § }`,
  "--first: #00f; --key: var(--first); color: if(style(--key: #00f): §; else: §)",
]

// These were worked out by hand.
const worded = [
  ("red", "#ff0000"),
  ("RebeccaPurple", "#663399"),
  ("tan", "#d2b48c"),
  ("#AbC", "#aabbcc"),
  ("#1238", "#11223388"),
  ("rgb(20% 40% 100%)", "#3366ff"),
  ("hsl(120, 100%, 20%)", "#006600"),
  ("HSLA(0.5turn 100% 50% / 20%)", "#00ffff33"),
  ("hwb(240 20% 40%)", "#333399"),
  ("lab(50 0 0)", "#777777"),
  ("oklch(1 0 0)", "#ffffff"),
  ("color(srgb 0.2 0.4 0.6)", "#336699"),
]

type Notation = hex | upper_hex | commas | spaces | commented | worded

data Spelling { notation: Notation, red: u8, green: u8, blue: u8, alpha: u8 }

fn Spelling.spell(self) -> (Text, Color) {
  opaque = colors.rgb(@red, @green, @blue)
  match @notation {
    :hex => ("{opaque.with_alpha(@alpha)}", opaque.with_alpha(@alpha))
    :upper_hex => ("{opaque}".upper_ascii(), opaque)
    :commas => ("rgba({@red},{@green}, {@blue}, .2)", opaque.with_alpha(51))
    :spaces => ("RGB( {@red}\t{@green}\n{@blue} )", opaque)
    :commented => ("rgb({@red} /* red) */ {@green}/**/{@blue})", opaque)
    :worded => {
      (text, hex) = worded[Int(@red) % worded.size]
      (text, color(hex))
    }
  }
}

data DrawnRule { block: u8, declaration: u8, spellings: [Spelling; 3] }

// The rule as it's written, and then with each color's hex code in brackets.
fn DrawnRule.texts(self) -> (Text, Text) {
  (opening, closing) = blocks[Int(@block) % blocks.size]
  var written = "{opening}{declarations[Int(@declaration) % declarations.size]}{closing}"
  var marked = copy written
  for spelling in @spellings {
    (text, value) = spelling.spell()
    before = written.cut_text("§").0
    is_rounded = ["lab(", "oklch("].any(it => text.starts_with(it))
    stays = (before.ends_with("^") and (is_rounded or text.starts_with("color(")))
      or (before.ends_with("from ") and is_rounded)
      or value.alpha() == 0
    written = written.replace_first("§", text)
    marked = marked.replace_first("§", if stays { text } else { "«{value}»" })
  }

  (written.replace("^", ""), marked.replace("^", ""))
}

// Takes the palette off the front, and puts each value in brackets where its variable was used.
fn with_values(css: Str) -> Text {
  rest = css.trim_start().strip_prefix(`:root {`) else return css
  (palette, some(after)) = rest.cut('}') else panic("the palette doesn't end")
  var body = Text(after.trim_prefix("\r").trim_prefix("\n"))
  for line in palette.trim().lines() {
    (name, some(value)) = line.trim().cut_text(": ") else panic("that isn't a declaration")
    if not body.contains("var({name})") { panic("a variable isn't used") }
    body = body.replace("var({name})", "«{value.cut(';').0}»")
  }

  body
}

fn expect_just_colors_replaced(head: Str, rules: [DrawnRule]) {
  texts = rules.map(rule => rule.texts())
  sheet = Sheet(head + texts.map(it => it.0).join(""))
  css = converted_sheet(sheet, Choices { separate: Set.of(sheet.uses.keys()) }).css
  expect css.starts_with(head)
  expect with_values(css[head.size..]) == texts.map(it => it.1).join("")
}

test "every color becomes a variable with its value, and nothing else changes" (
  head: u8,
  rules: List<DrawnRule>,
) {
  expect_just_colors_replaced(heads[Int(head) % heads.size], rules)
}

test "colors that are words are replaced, and nothing else is, for each declaration in each block" {
  spellings = [Spelling { notation: :worded, red: 2, green: 0, blue: 0, alpha: 0 }; 3]
  (block, declaration) = (u8(each(0..blocks.size)), u8(each(0..declarations.size)))
  expect_just_colors_replaced("", [DrawnRule { block, declaration, spellings }])
}
