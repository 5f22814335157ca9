// The distances for full color vision were worked out by a separate program.
import test_tabs { BrowserTab, css, wait }
import ./pages { css_text, edit_source, headline, is_styled, open_with, report_text, rewritten }

with test_tabs

const tab_of_differences = "[role=tab]:nth-child(2)"

fn open_list(source: Str) -> BrowserTab {
  tab = open_with(source)
  tab.click(css(tab_of_differences))
  tab
}

const pager = `.pager{color:#fbfbfb} .pager:hover{color:#f5f5f5}`

test "a row gives the kind, the selectors, both colors and their names, and the ΔE before and after" {
  tab = open_list(pager)
  expect tab.texts(css("tbody .places")) == ["State: .pager:hover against .pager"]
  expect tab.texts(css("tbody .side"))
    == ["nearly white #f5f5f5 becomes --gray-50", "nearly white #fbfbfb becomes --gray-25"]
  expect is_styled(tab, ".side:first-child .swatch > span", "#f5f5f5")
  expect tab.texts(css(".gap")) == ["1.2", "1.2"]
  expect tab.texts(css("tbody .note")) == ["Kept"]
  expect tab.texts(css(tab_of_differences)) == ["Differences"]
}

test "lost rows come first, and the tab counts them" {
  tab = open_list(`pre{background:#1f2d3d;border:1px solid #1b2434} ` + pager)
  tab.click("ΔE 2")
  expect tab.texts(css("tbody .places"))
    == ["State: .pager:hover against .pager", "Edge: pre", "Surface: pre against the page"]
  expect tab.texts(css(".gap"))[..4] == ["1.2", "0.0", "3.6", "3.6"]
  expect tab.texts(css("tbody .note")) == ["Lost", "Kept", "Kept"]
  expect tab.texts(css(tab_of_differences)) == ["Differences 1"]
  expect tab.texts(css(".count")) == ["Of 3 differences, 1 is lost."]
  tab.click("None")
  expect tab.texts(css(tab_of_differences)) == ["Differences 2"]
}

test "the list can be searched by selector, by kind and by color" {
  set_time_limit(120s)
  tab = open_list(pager + ` pre{background:#1f2d3d;border:1px solid #1b2434}`)
  expect tab.count(css("tbody .places")) == 3
  (query, places) = each(
    ("pager", "State: .pager:hover against .pager"),
    ("edge", "Edge: pre"),
    ("1f2d3d", "Edge: pre; Surface: pre against the page"),
  )
  tab.type(css("input[type=search]"), query)
  wait(1s)
  expect tab.texts(css("tbody .places")).join("; ") == places
}

test "a row shows its first places, and the rest on request" {
  tab = open_list(`a, b, i, p, q { background: #eee }`)
  expect tab.texts(css("tbody .fate")) == ["becomes --gray-50", "stays as it is"]
  expect not tab.has_text(css("tbody"), "q against the page")
  tab.click("and 2 more")
  expect tab.has_text(css("tbody"), "q against the page")
}

test "with no differences the tab says so, and that those that can't be measured aren't checked" {
  tab = open_list(`a{color:#fff} a:hover{color:color-mix(in srgb, #fff, #eee)}`)
  expect tab.texts(css(".count")) == ["No differences were found."]
  expect tab.is_visible(unchecked_limit)
}

test "a row says if he may not see the difference, and his vision changes no merge" {
  tab = open_list(`a{color:#6b6b33} a:hover{color:#716933}`)
  expect headline(tab) == "2 colors → 2 names"
  expect tab.texts(css(".gap")) == ["2.9", "2.9"]
  expect tab.texts(css("tbody .note"))
    == ["Kept", "You may not see it. With deuteranopia, it's about ΔE 0.2."]
  before = css_text(tab)
  tab.type("Your color vision", "tritan")
  expect tab.texts(css("tbody .note")) == ["Kept"]
  expect css_text(tab) == before
}

test "the report lists the differences as the tab does" {
  tab = open_with(`a{color:#6b6b33} a:hover{color:#716933} ` + pager)
  tab.click("ΔE 2")
  expect report_text(tab).contains("""
    Differences, kept from ΔE 2
    ===========================

    Of 2 differences, 1 is lost.

    {unchecked_limit}

    Lost: ΔE 1.2 before, 0.0 after
      State: .pager:hover against .pager
      nearly white #f5f5f5 becomes --gray-25
      nearly white #fbfbfb becomes --gray-25

    Kept: ΔE 2.9 before, 2.9 after
      State: a:hover against a
      medium muted olive #716933 becomes --olive-550-2
      medium olive #6b6b33 becomes --olive-550
      You may not see it. With deuteranopia, it's about ΔE 0.2.

    Merges
    """)
}

const hover =
  `.a{color:#767676;background:#fff} .a:hover{background:#f8f8f8} .z{fill:#f8f8f8;stroke:#f8f8f8}`

const let_go = "Let go #f8f8f8 and #ffffff"

test "a difference that's let go stops no merge, but the pair keeps its contrast" {
  tab = open_list(hover)
  expect headline(tab) == "3 colors → 3 names"
  expect tab.texts(css(".gap")) == ["1.4", "1.4"]
  tab.click(let_go)
  expect headline(tab) == "3 colors → 2 names"
  expect rewritten(tab).contains(`background:var(--white)} .a:hover{background:var(--white)}`)
  expect css_text(tab).contains("--white: #ffffff;")
  expect tab.texts(css(".gap")) == ["1.4", "0.0"]
  expect tab.texts(css("tbody .note")) == ["Lost, let go"]
  tab.click(let_go)
  expect headline(tab) == "3 colors → 3 names"
  expect tab.texts(css("tbody .note")) == ["Kept"]
}

test "letting go can be undone, and outlasts a reload and another stylesheet" {
  tab = open_list(hover)
  tab.click(let_go)
  tab.click("Undo")
  expect headline(tab) == "3 colors → 3 names" and not tab.is_checked(let_go)
  tab.click(let_go)
  tab.reload()
  expect headline(tab) == "3 colors → 2 names"
  edit_source(tab, pager)
  expect headline(tab) == "2 colors → 2 names"

  // The same two values, the other way round and in another kind of difference.
  edit_source(tab, `p{color:#f8f8f8} p:hover{color:white}`)
  expect headline(tab) == "2 colors → 1 name"
  tab.click(css(tab_of_differences))
  expect tab.is_checked(let_go)
}

test "letting one go leaves the others as they were, even when the rows change places" {
  tab = open_list(pager + ` pre{background:#1f2d3d;border:1px solid #1b2434}`)
  tab.click("Let go #1b2434 and #1f2d3d")
  expect tab.is_focused("Let go #1b2434 and #1f2d3d")
  tab.click("Let go #1f2d3d and #ffffff")
  expect tab.texts(css("tbody .note")) == ["Lost, let go", "Kept", "Kept, let go"]
  expect not tab.is_checked("Let go #f5f5f5 and #fbfbfb")
}

test "work that was saved before there were differences opens, and keeps them from ΔE 1" {
  tab = open_with(pager)
  tab.store(
    :local,
    "choices",
    `{"tolerance":2,"level":"normal","vision":"deutan","keeps_hues":false,"own_meanings":[],"meanings":{},"separate":[],"pinned":[],"names":{}}`,
  )
  tab.reload()
  expect tab.value("Tolerance") == "2"
  expect tab.attribute("ΔE 1", "aria-pressed") == "true"
  expect headline(tab) == "2 colors → 2 names"
}

test "the list and every tab fit a phone, with a long selector, a lost row and a warning" {
  long = ".{"sidebar-navigation".repeat(4)}"
  tab = open_with(pager + " {long}\{color:#6b6b33} {long}:hover\{color:#716933}")
  tab.resize(320, 800)
  tab.click("ΔE 2")
  tab.click(css(tab_of_differences))
  tab.click("Let go #f5f5f5 and #fbfbfb")
  expect tab.texts(css("tbody .result")) == ["Lost, let go", "Kept"]
  for part in ["html", "[role=tablist]", "tbody"] {
    expect not tab.overflows_horizontally(css(part))
  }
}
