// Even text that's too faint to pass doesn't merge with its own background.
import ../../helpers { color }
import ../fixtures { at_each_setting, converted, names_in }

test "faint text doesn't merge with its own card, but still does with the page" {
  expect names_in(`.card{background:#fff} .card .mark{color:#f6f6f6}`) == ["white", "gray-50"]
  expect names_in(`body{background:#fff} .mark{color:#f6f6f6}`) == ["white", "white"]
}

test "nearly white text merges with a white page that it only seems to stand on" {
  expect converted(`body { background: #fff } .hero { color: #fefefe }`).css
    .ends_with("color: var(--white) }")
}

// Whether two faint shades stay apart, whichever is the text and whichever selector sets it.
fn stays_visible(outer: Str, inner: Str, around: Str, is_text_inside: Bool) -> Bool {
  (first, second) = if is_text_inside { ("background", "color") } else { ("color", "background") }
  source = "{outer} \{ {first}: #fff } {inner} \{ {second}: #f6f6f6 } {around}"
  at_each_setting(source).all(it => it.names[color("#fff")] != it.names[color("#f6f6f6")])
}

// These tempt both shades toward a third, or find the same pair on the page, before or after.
const surroundings = [
  "",
  `i { border-color: #fafafa #fafafa #fafafa }`,
  `body { background: #fff } a { color: #f6f6f6 }`,
]

test "text never merges with a background by way of a selector that the other begins with" {
  (outer, inner) = each(
    (".card", ".card .mark"),
    (".card", ".card > p a:hover"),
    (".card", ".card-title"),
    (".card", ".nav .card .mark"),
    (".card", "body .card .mark"),
    (":is(.card, .box)", ".box :where(.mark)"),
    ("body.dark", "body.dark .mark"),
  )
  expect stays_visible(outer, inner, each(surroundings), each(true, false))
}

test "text may merge with a background by way of the page, however the selector begins" {
  (outer, inner) = each(
    ("body", ".mark"),
    (":root", ".mark"),
    ("html", "body"),
    ("body", "body .mark"),
    ("body", "body.home .mark"),
    ("HTML", "html.home .mark"),
  )
  expect not stays_visible(outer, inner, "", each(true, false))
}

test "text may merge with its background if the pair takes several themes at once" {
  source =
    `p { color: var(--a, #000); background: var(--b, #333) } .x { --a: #f6f6f6 } .y { --b: #fff }`
  expect Set.of(names_in(source)).size == 3
}
