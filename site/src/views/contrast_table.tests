// The ratios here were worked out by a separate program.
import test_tabs { css }
import ./pages { headline, is_styled, open_with, report_text }

with test_tabs

const source = """
  body \{ color: #767676; background: #fff }
  small \{ color: #777 }
  .faint, .ghost \{ color: #999; background: #fdfdfd }
  .tip \{ color: #fff; background: #000c }
  """

test "each pair shows its contrast before and after, weakest first" {
  tab = open_with(source)
  tab.click("Contrast")
  expect tab.texts(css("tbody .hex")) == [
    ".faint",
    "--gray-350 on --white",
    "body",
    "--gray-500 on --white",
    "small",
    "--gray-500 on --white",
  ]
  expect tab.texts(css(".ratio")) == ["2.80", "2.84", "4.54", "4.54", "4.47", "4.54"]
  expect tab.texts(css("tbody .note")) == ["Already failed", "Passes", "Now passes"]
  expect tab.has_text(css("tbody"), ".faint and 1 more")
    and tab.has_text(css("tbody"), "small (likely)")
  expect tab.texts(css(".unmeasured li")) == [".tip: #ffffff, #000000cc"]
}

test "the summary counts against the chosen contrast" {
  tab = open_with(source)
  expect tab.texts(css(".verdict"))
    == ["Of 3 text and background pairs, 1 reached 4.5:1 before, 2 after, and 0 dropped below it."]
  tab.click("7:1")
  expect tab.texts(css(".verdict"))
    == ["Of 3 text and background pairs, 0 reached 7:1 before, 0 after, and 0 dropped below it."]
}

test "a stylesheet with no pairs says so" {
  tab = open_with(`a { fill: red }`)
  tab.click("Contrast")
  expect tab.is_visible("No text color was found with a background.")
}

test "the report can be downloaded, with the merges in words" {
  tab = open_with(`a { color: #000; fill: #f9f9f9; background: #fef8f7 }`)
  report = report_text(tab)
  expect tab.downloads()[0].name == "styles.report.txt"
  expect report == """
    Contrast in styles.css
    ======================

    Of 1 text and background pair, 1 reached 4.5:1 before, 1 after, and 0 dropped below it.

    Colors that meet only through the HTML, such as two unrelated classes on one element, aren't checked or protected.

    Passes: 19.98 before, 19.94 after
      --black on --gray-25
      Declared in a

    Differences, kept from ΔE 1
    ===========================

    Of 1 difference, 0 are lost.

    Colors that can't be measured aren't checked for differences. Those depend on a picture, a calculation, another file or currentColor.

    Kept: ΔE 3.0 before, 1.2 after
      Surface: a against the page
      reddish white #fef8f7 becomes --gray-25
      white #ffffff stays as it is

    Merges, within ΔE 4.0
    =====================

    --gray-25: #f9f9f9, nearly white
      2 colors in 2 places. The largest change is ΔE 2.8, visible side by side.
      Replaces #fef8f7, reddish white. ΔE 2.8: 2.2 grayer. HUE: It loses its tint of red.

    --black: #000000, black
      1 color in 1 place, unchanged.

    """
}

test "the report lists the pairs that can't be measured, and says if no difference is protected" {
  tab = open_with(`.tip{color:#fff;background:#000c}`)
  tab.click("None")
  report = report_text(tab)
  titles = report.split_text("\n\n").filter(it => it.ends_with("==")).map(it => it.cut('\n').0)
  expect titles == [
    "Contrast in styles.css",
    "Not measured, so kept exactly",
    "Differences, none protected",
    "Merges, within ΔE 4.0",
  ]
  expect report.contains("==\n\n.tip: #ffffff, #000000cc\n\nDifferences, none protected")
}

test "the specimens show the old colors and the new, and the rows sort by either ratio" {
  tab = open_with(source)
  tab.click("Contrast")
  tab.click(css("th button", text: "Before"))
  expect tab.texts(css(".ratio")) == ["2.80", "2.84", "4.47", "4.54", "4.54", "4.54"]
  expect is_styled(tab, "tbody tr:nth-child(2) > :nth-child(2) .specimen", "#777777")
  expect is_styled(tab, "tbody tr:nth-child(2) > :nth-child(3) .specimen", "#767676")
}

test "a pair is declared and protected when a color comes through :is() or :where()" {
  rules = each(
    `:is(h1,h2){color:#767676} h1{background:#fff}`,
    `h1{color:#767676} :where(h1,h2){color:#000;background:#fff}`,
  )
  tab = open_with(rules + ` .z{border-color:#777 #777 #777}`)
  tab.click("Contrast")
  expect tab.texts(css("tbody tr:first-child .ratio")) == ["4.54", "4.54"]
  expect tab.texts(css("tbody tr:first-child strong")) == ["h1"]
  expect not tab.has_text(css("tbody"), "likely")
  expect is_styled(tab, "tbody tr:first-child > :nth-child(3) .specimen", "#767676")
}

test "the page's text on a see-through box is listed and protected" {
  tab = open_with(
    `body{color:#6e6e6e;background:#fff} code{background:rgba(0,0,0,.05)} .z{border-color:#757575 #757575 #757575}`
  )
  tab.click("Contrast")
  expect tab.texts(css(".ratio")) == ["4.55", "4.55", "5.09", "5.09"]
  expect tab.has_text(css("tbody tr:first-child"), "code (likely)")
  expect tab.texts(css("tbody tr:first-child .muted")) == ["--gray-550 on --black-a5 over --white"]
  for column in 2..=3 {
    specimen = "tbody tr:first-child > :nth-child({column}) .specimen"
    expect is_styled(tab, specimen, "#6e6e6e") and is_styled(tab, specimen, "#f2f2f2")
  }
}

test "colors that meet only through the HTML are no pair, and the page and the report say so" {
  tab = open_with(`.a{color:#767676} .b{background:#fff} .z{border-color:#777 #777 #777}`)
  expect headline(tab) == "3 colors → 2 names"
  tab.click("Contrast")
  expect tab.is_visible("No text color was found with a background.")
  limit = "Colors that meet only through the HTML, such as two unrelated classes on one element, aren't checked or protected."
  expect tab.is_visible(limit)
  expect report_text(tab).contains(limit)
}
