// The text that comes out. promises/ has the tests of what no merge may do.
import ../helpers { color }
import ./fixtures { converted, converted_sheet }

test "colors become variables, and the rest stays as it was" {
  expect converted(`a{color:#FFF ;border:1px solid#fefefe/*é*/}  #fff{fill:rgb(255 0 0)}`).css
    == """
      :root \{
        --white: #ffffff; /* white */
        --red-450: #ff0000; /* medium vivid red */
      }
      a\{color:var(--white) ;border:1px solid var(--white)/*é*/}  #fff\{fill:var(--red-450)}
      """
}

expect converted(`a { top: 0 }`).css == `a { top: 0 }`
expect converted(`:host { color: red }`).css.starts_with(":root, :host")
expect converted(`:root { --white: #fff }`).css.ends_with(`:root { --white: var(--white-2) }`)

test "the palette follows the imports, and has the file's line endings" {
  expect converted("@import 'a';\r\na \{ color: #000 }\r\n").css
    == "@import 'a';\r\n\r\n:root \{\r\n  --black: #000000; /* black */\r\n}\r\n\r\na \{ color: var(--black) }\r\n"
}

test "the palette doesn't cut off an import, and reaches the elements that use it" {
  expect converted(`@-ms-viewport { width: device-width } @import "a.css"; a { color: red }`).css
    .starts_with(`@-ms-viewport { width: device-width } @import "a.css";`)
  expect converted(`::slotted(a) { color: red }`).css.starts_with(":root, :host")
  expect converted(`@namespace "http://www.w3.org/2000/svg"; a { fill: red }`).css
    .contains("*|*:root")
}

test "a name goes with its color into a larger group" {
  var choices = Choices {}
  choices.names.give(color("#fefefe"), "paper")
  expect converted(`a { color: #fff; fill: #fff; stroke: #fefefe }`, choices).css
    .contains("--paper: #ffffff;")
}

test "a declaration that browsers skip gets no variable, so the one before it still shows" {
  skipped = each(
    "background: radial-gradient(center, ellipse cover, #123, #345)",
    "background: -webkit-linear-gradient(to bottom, #123, #345)",
    "border: 1px soild red",
    "border-color: 1px solid #ccc",
    "font: #333 12px Arial",
  )
  expect converted("a \{ color: #fff; background: #123; {skipped} }").css.contains(skipped)
}

const scraps = [
  "#123456", "color:#123456", `a{`, "}", ";", ":", " ", "\r\n", "(", ")", "/*", "*/", "\"", "url(",
  "var(--x,", "@import ", "@media ", "é ", `\ `, ",", "!important ", "rgb(", "\u{feff} ", "&",
  ":is(", "linear-gradient(", "oklch(from ", "--x:",
]

test "however broken the stylesheet, only its colors change" (picks: List<u8>) {
  source = picks.map(pick => scraps[Int(pick) % scraps.size]).join("")
  conversion = converted(source)
  without_palette = if conversion.variables.is_empty() {
    conversion.css
  } else {
    conversion.css.replace_first(conversion.palette_css, "")
  }

  expect without_palette.replace("var(--blue-800)", "#123456") == source
}

test "a color with no opacity is left alone, and a faint shadow doesn't merge into it" {
  clear =
    ` .b{border:1px solid #0000} .c{border:1px solid rgba(255,255,255,0)} .d{fill:rgba(0,0,0,.001)}`
  expect converted(`.a{box-shadow:0 1px 2px #0000000d}` + clear).css == """
    :root \{
      --black-a5: #0000000d; /* black, 5% opaque */
    }
    .a\{box-shadow:0 1px 2px var(--black-a5)}{clear}
    """
}

const clear_spellings = [
  "#0000", "#F0A1B200", "rgba(255,255,255,0)", "rgb(0 0 0 / .001)", "hsl(9 80% 50% / 0%)",
  "rgb(1 2 3 / none)", "color(display-p3 .2 .4 .6 / 0)",
]

const clear_places = [
  "color: §", "background: §", "background-color: §", "border: 1px solid §", "border-color: § #eee",
  "box-shadow: 0 0 §, 0 0 #0000000d", "background: linear-gradient(§, #eee)",
  "background: linear-gradient(§, §)", "--a: §; background: var(--a)", "color: light-dark(§, #777)",
  "color: color-mix(in srgb, §, #777)", "fill: rgb(from § r g b / var(--o))", `fill: § \9`,
]

test "however a color with no opacity is spelled, all comes out as it does for `transparent`" {
  source =
    `body { color: #767676; background: #fff } a { background: #f4f4f4 } a:hover { ¶ }`.replace(
      "¶",
      each(clear_places),
    )
  spelling = each(clear_spellings)
  (sheet, model) = (Sheet(source.replace("§", spelling)), Sheet(source.replace("§", "transparent")))
  expect sheet.pairs == model.pairs and sheet.differences == model.differences
  expect sheet.left_as_written.map(it => it.reason) == model.left_as_written.map(it => it.reason)
  expect converted_sheet(sheet).css == converted_sheet(model).css.replace("transparent", spelling)
}
