import test_tabs { css, open_tab, role }
import ./views/pages { css_text, headline, open_with, rewritten }

with test_tabs

test "a pasted stylesheet comes back rewritten, and outlasts a reload" {
  tab = open_with(`a { color: #FFF; fill: white; stroke: #fefefe }`)
  tab.reload()
  expect headline(tab) == "2 colors → 1 name"
  tab.click("Download CSS")
  expect tab.downloads().map(file => (file.name, file.text())) == [
    (
      "styles.named.css",
      ":root \{\n  --white: #ffffff; /* white */\n}\na \{ color: var(--white); fill: var(--white); stroke: var(--white) }",
    ),
  ]
}

test "the example in README.md comes out as it's shown there" {
  tab = open_with("""
    body \{ color: #333; background: white; }
    h1 \{ color: rgb(52, 52, 52); }
    .error \{ color: #c0392b; }
    .warning \{ color: #c43c2c; }
    """)
  expect css_text(tab) == """
    :root \{
      --white: #ffffff; /* white */
      --gray-800: #333333; /* very dark gray */
      --warning-550: #c43c2c; /* medium red */
      --error-550: #c0392b; /* medium red */
    }
    body \{ color: var(--gray-800); background: var(--white); }
    h1 \{ color: var(--gray-800); }
    .error \{ color: var(--error-550); }
    .warning \{ color: var(--warning-550); }
    """
}

test "a stylesheet with no colors is refused, and stays in the field" {
  tab = open_with("color: red")
  expect tab.has_text(role(:alert), "There are no colors to convert")
  expect tab.value("Stylesheet") == "color: red"
}

test "a stylesheet whose colors are all left as written is refused for that" {
  tab = open_with(`.a{background:linear-gradient(oklch(.6 .1 25),oklch(.7 .1 145))}`)
  expect tab.texts(role(:alert))
    == ["That stylesheet's colors all have to stay as written, so there's nothing to convert."]
}

test "CSS that's pasted with its tags is refused, and stays in the field" {
  source = each(`<style>.a{color:#c00}</style>`, `<!doctype html><style>.a{color:#333}</style>`)
  tab = open_with(source)
  expect tab.texts(role(:alert)) == [
    "That looks like HTML. Give only the CSS, without the <style> tags or anything outside them.",
  ]
  expect tab.value("Stylesheet") == source
}

test "a stylesheet that only has a tag in it, or is hidden in HTML's comment marks, is converted" {
  source = each(`<!-- .a{color:#333} -->`, `.a::before{content:"<style>";color:#333}`)
  expect rewritten(open_with(source)) == source.replace("#333", "var(--gray-800)")
}

test "a file keeps its byte-order mark and line endings, even after an edit" {
  tab = open_tab("/")
  tab.add_file("old.css", "text/css", "\u{feff}a \{\r\ncolor: #000 }".bytes)
  tab.drop_files("Stylesheet", ["old.css"])
  tab.click("Edit source")
  tab.type("Stylesheet", tab.value("Stylesheet").replace("\r", "").replace("#000", "#fff"))
  tab.click("Find its colors")
  tab.click("Download CSS")
  expect tab.downloads()[0].name == "old.named.css"
  expect tab.downloads()[0].body
    == "\u{feff}:root \{\r\n  --white: #ffffff; /* white */\r\n}\r\na \{\r\ncolor: var(--white) }".bytes
}

test "a file that isn't text is refused" {
  tab = open_tab("/")
  tab.add_file("logo.png", "image/png", [137, 80, 255])
  tab.drop_files("Stylesheet", ["logo.png"])
  expect tab.is_visible("That file couldn't be read as UTF-8 text.")
}

test "an edit can be canceled, and starting over asks first" {
  tab = open_with(`a { color: red }`)
  tab.click("Edit source")
  tab.type("Stylesheet", `a { color: red; fill: blue }`)
  tab.click("Cancel")
  tab.click("Start over")
  tab.click("Cancel")
  expect headline(tab) == "1 color → 1 name"
  tab.click("Start over")
  tab.click("Clear it all")
  expect tab.value("Stylesheet") == ""
}

test "starting over resets the settings, but not the color vision" {
  source = `.a{color:#333}`
  tab = open_with(source)
  tab.type("Tolerance", "7")
  tab.click("7:1")
  tab.type("Your color vision", "Red-blind (protanopia)")
  tab.click("Start over")
  tab.click("Clear it all")
  tab.type("Stylesheet", source)
  tab.click("Find its colors")
  expect tab.value("Tolerance") == "4"
  expect tab.attribute("4.5:1", "aria-pressed") == "true"
  expect tab.value("Your color vision") == "protan"
}

test "the page works when nothing can be saved" {
  tab = open_tab("/")
  tab.set_storage_full(true)
  tab.type("Stylesheet", `a { color: red }`)
  tab.click("Find its colors")
  expect headline(tab) == "1 color → 1 name"
}

test "colors that are left as written are listed, with the reason" {
  tab = open_with("a \{ color: red;\n fill: color(display-p3 0 1 0) }")
  tab.click("New CSS")
  tab.click("1 color is left as written")
  expect tab.texts(css(".kept li"))
    == ["color(display-p3 0 1 0) on line 2. It may be more vivid than a hex code can hold."]
}

test "the sample has two hundred colors" {
  tab = open_tab("/")
  tab.click("Try a sample theme")
  expect headline(tab).cut_text(" →").0 == "200 colors"
}

test "every section fits a phone" {
  set_time_limit(120s)
  tab = open_tab("/")
  tab.resize(390, 800)
  tab.click("Try a sample theme")
  for position in 1..=6 {
    tab.click(css("[role=tab]:nth-child({position})"))
    expect not tab.overflows_horizontally(css("html"))
  }

  expect not tab.overflows_horizontally(css("[role=tablist]"))
}

test "the new stylesheet is shown, and can be compared with the original" {
  tab = open_with(`a { color: RED }`)
  tab.click("New CSS")
  expect tab.has_text(role(:tabpanel), "--red-450: #ff0000;")
    and not tab.has_text(role(:tabpanel), "RED")
  tab.click("Compare with the original")
  expect tab.has_text(role(:tabpanel), `a { color: RED }`)
    and tab.has_text(role(:tabpanel), `a { color: var(--red-450) }`)
}

test "random use doesn't break the page" {
  set_time_limit(120s)
  tab = open_with(`.error { color: #c00; background: #fee } .ok { color: #c10; background: #fff }`)
  tab.run_random_steps(80)
}

test "the stops of a gradient in oklch() are left as written, listed and measured" {
  source = each(
    `.a{color:#111;background:linear-gradient(to right,oklch(.6 .2 25),oklch(.75 .18 145))}`,
    `:root{--a:oklch(.6 .2 25);--b:oklch(.75 .18 145)} .a{color:#111;background:linear-gradient(to right,var(--a),var(--b))}`,
  )
  tab = open_with(source)
  tab.type("Tolerance", "0")
  expect rewritten(tab) == source.replace("#111", "var(--gray-950)")
  tab.click("New CSS")
  tab.click("2 colors are left as written")
  reason = "It's a stop of a gradient, which would blend through other shades if it were in hex."
  expect tab.texts(css(".kept li"))
    == ["oklch(.6 .2 25) on line 1. {reason}", "oklch(.75 .18 145) on line 1. {reason}"]
  tab.click("Contrast")
  expect tab.texts(css("tbody .muted")) == ["--gray-950 on #de3b3d", "--gray-950 on #57cb60"]
}

test "a gradient that names its color space has its stops converted" {
  tab = open_with(
    `.a{color:#111;background:linear-gradient(to right in oklab,oklch(.6 .2 25),oklch(.75 .18 145))}`
  )
  tab.type("Tolerance", "0")
  expect headline(tab) == "3 colors → 3 names"
}

test "a color with a variable for a channel is left as written, and listed" {
  tab = open_with(`.a{color:rgb(1 2 3 / var(--o))} .b{color:#111}`)
  expect rewritten(tab) == `.a{color:rgb(1 2 3 / var(--o))} .b{color:var(--gray-950)}`
  tab.click("New CSS")
  expect tab.is_visible("1 color is left as written")
  tab.click("1 color is left as written")
  expect tab.texts(css(".kept li")) == [
    "rgb(1 2 3 / var(--o)) on line 1. It has a variable for a channel, so it has no one value to name.",
  ]
}

test "the first screen, the editor and New CSS all say to join a theme's files" {
  advice = "If your theme has several files, join them into one stylesheet first, since two palettes can give one name different values."
  expect open_tab("/").is_visible(advice)
  tab = open_with(`a { color: red }`)
  tab.click("New CSS")
  expect tab.is_visible(advice)
  tab.click("Edit source")
  expect tab.is_visible(advice)
}
