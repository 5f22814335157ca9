// The ratios here were worked out by a separate program.
import test_tabs { css }
import ./pages { open_with }

with test_tabs

const source = """
  body \{ color: #767676; background: #fff }
  small \{ color: #777 }
  .faint, .ghost \{ color: #999; background: #fdfdfd }
  .tip \{ color: #fff; background: #000c }
  """

test "each pair shows its contrast before and after, weakest first" {
  tab = open_with(source)
  tab.click("Contrast")
  expect tab.texts(css("tbody .hex")) == [
    ".faint",
    "--gray-350 on --white",
    "body",
    "--gray-500 on --white",
    "small",
    "--gray-500 on --white",
  ]
  expect tab.texts(css(".ratio")) == ["2.80", "2.84", "4.54", "4.54", "4.47", "4.54"]
  expect tab.texts(css("tbody .note")) == ["Already failed", "Passes", "Now passes"]
  expect tab.has_text(css("tbody"), ".faint and 1 more")
    and tab.has_text(css("tbody"), "small (likely)")
  expect tab.texts(css(".unmeasured li")) == [".tip: #ffffff, #000000cc"]
}

test "the summary counts against the chosen contrast" {
  tab = open_with(source)
  expect tab.texts(css(".verdict"))
    == ["Of 3 text and background pairs, 1 reached 4.5:1 before, 2 after, and 0 dropped below it."]
  tab.click("7:1")
  expect tab.texts(css(".verdict"))
    == ["Of 3 text and background pairs, 0 reached 7:1 before, 0 after, and 0 dropped below it."]
}

test "a stylesheet with no pairs says so" {
  tab = open_with(`a { fill: red }`)
  tab.click("Contrast")
  expect tab.is_visible("No text color was found with a background.")
}
