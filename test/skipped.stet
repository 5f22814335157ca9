// Chromium has to skip the same parts of the new stylesheet as it did of the old. This tries valid
// declarations, every slip of one word in them, and many ways for a stylesheet to open.
import /site/src/palette/choices { Choices }
import ./browser { Seen, Trial }
import ./tally { all_pass, are_enough, exit_code }

// They're spaced out, so that each token can slip by itself.
const valid: List<Text> = [
  "color: #123",
  "color: light-dark( #123 , color-mix( in oklch longer hue , 20% #123 , currentColor ) )",
  "background-color: rgb( from #123 r g b / 50% )",
  "-webkit-tap-highlight-color: #123",
  "scrollbar-color: #123 transparent",
  "fill: url(a) #123",
  "border: 1px solid #123",
  "border-inline-start: #123 thin",
  "border-color: #123 tan transparent #123",
  "border-block-color: #123 tan",
  "outline: 0 auto #123",
  "column-rule: .5em dotted #123",
  "-webkit-text-stroke: 1px #123",
  "text-decoration: underline wavy #123 2px",
  "text-emphasis: open dot #123",
  "text-shadow: 0 -1px 2px #123 , #123 0 0",
  "box-shadow: inset 0 1px 2px -3px #123",
  "-webkit-box-shadow: #123 0 calc( 1px + 2 * 1em ) inset",
  "filter: blur( 2px ) drop-shadow( 0 0 1px #123 ) opacity( 50% )",
  `background: url( "a" ) no-repeat left 5px / cover , fixed padding-box #123`,
  "background: #123 none right 1px top / 50% auto repeat-x",
  "background: linear-gradient( to top left , #123 0 50% , 60% , tan )",
  "background-image: repeating-linear-gradient( 90deg in oklab , #123 , tan calc( 100% - 1px ) )",
  "background-image: radial-gradient( ellipse farthest-side at 50% top , #123 , tan )",
  "background-image: radial-gradient( circle 5px , #123 , tan )",
  "background-image: conic-gradient( from 1turn at center , #123 25% , tan 90deg )",
  "background-image: -webkit-linear-gradient( left top , #123 0% , tan )",
  "background-image: -webkit-radial-gradient( center , ellipse cover , #123 , tan )",
  "background: -webkit-gradient( linear , left top , 0 100% , from( #123 ) , color-stop( .5 , tan ) )",
  "border-image: linear-gradient( #123 , tan ) 1 fill / 2px round",
  "mask: linear-gradient( #123 0 0 ) content-box exclude",
  "list-style-image: linear-gradient( #123 , tan )",
]

const strays: List<Text> = [
  "", "soild", "none", "inherit", "auto", "hidden", "center", "top", "left", "0", "5", "1px",
  "-1px", "5%", "-5%", "5deg", "1pz", "#123", "#12", "url(a)", ",", "/", ":", "!ie", `\9`,
  "-o-linear-gradient(", "linear-gradient(", "radial-gradient(", "-webkit-linear-gradient(",
]

// A word is doubled, replaced, added or swapped, or the value goes to another property.
fn slips(declaration: Str) -> List<Text> {
  words = declaration.words().map(word => Text(word))
  var all = valid.map(other => "{other.cut(' ').0} {words[1..].join(" ")}")
  for at in 1..words.size {
    (before, word, after) = (words[..at].join(" "), words[at], words[at + 1..].join(" "))
    all.push("{before} {word} {word} {after}")
    for stray in strays {
      for slip in [stray, "{stray} {word}", "{word} {stray}"] {
        all.push("{before} {slip} {after}")
      }
    }

    if words.get(at + 1) is some(next) {
      all.push("{before} {next} {word} {words[at + 2..].join(" ")}")
    }
  }

  all
}

const statements: List<Text> = [
  "",
  "/* Note */",
  "// Note\n",
  "-->",
  ";",
  "}",
  `@charset "utf-8";`,
  `@import "data:text/css,";`,
  "@layer one;",
  `@namespace s "s";`,
  `@namespace "s";`,
  "@unknown;",
  `@-ms-viewport { width: 1px }`,
  `@-moz-document url-prefix() { b { top: 0 } }`,
  `::-moz-focus-inner { border: 0 }`,
  `b { top: 0 }`,
  `b { color: tan }`,
]

fn openings() -> List<Text> {
  statements.flat_map(
    first => statements.flat_map(
      second => statements.map(third => "{first} {second} {third} a \{ color: #123 }")
    )
  )
}

fn missed_color(declaration: Str) -> Text? {
  is_missed = Trial("a \{ {declaration} }", Choices {}).after.contains("#123")
  if is_missed { "A color wasn't replaced in {declaration}" } else { none }
}

fn fault(trial: Trial, outline: Seen<Text>) -> Text? {
  if outline.before == outline.after { return none }
  "{trial.before} is now read as {outline.after}"
}

fn main() -> u8 {
  // It would be easy to pass by replacing nothing.
  are_replaced = all_pass("valid declarations", valid.map(missed_color))

  rules = Set.of(valid.flat_map(it => slips(it))).keys().map(it => "a \{ {it} }")
  trials = (rules + openings()).map(it => Trial(it, Choices {}))
  outlines = browser.outline(trials)
  skipped = outlines.count(it => it.before == "CSSStyleRule")
  exit_code([
    are_replaced,
    all_pass("stylesheets", List.filled_by(trials.size, i => fault(trials[i], outlines[i]))),
    are_enough("that Chromium skipped", skipped, 1),
    are_enough("that it didn't", trials.size - skipped, 1),
  ])
}
