// The distances and ratios here were worked out by a separate program.
import test_tabs { css }
import ./pages { headline, open_with }

with test_tabs

test "each card describes its merge, and follows the tolerance" {
  tab = open_with(
    `a { fill: #c00; stroke: #333; caret-color: #333; outline-color: #3a3a3a; border-color: #343434 }`
  )
  expect tab.texts(css(".group .words")) == ["very dark gray #333333", "medium vivid red #cc0000"]
  expect tab.texts(css(".group .summary")) == [
    "3 colors in 4 places. The largest change is ΔE 2.3, visible side by side.",
    "1 color in 1 place, unchanged.",
  ]
  tab.type("Tolerance", "2")
  expect headline(tab) == "4 colors → 3 names"
  tab.type("Tolerance", "0")
  tab.reload()
  expect headline(tab) == "4 colors → 4 names"
}

test "a merge that would cost contrast is refused, and the card says why" {
  // Each gray has 4.5 on its own background, and wouldn't on the other's.
  tab = open_with(
    `.day { color: #727272; background: #fff } .night { color: #797979; background: #000 }`
  )
  expect tab.texts(css(".group .note"))
    == ["Not merged into --gray-500: the contrast of .night would fall to 4.36."]
  tab.click("3:1")
  expect headline(tab) == "4 colors → 3 names"
}

test "the colors of a pair that can't be measured stay as they are" {
  tab = open_with(
    `a { color: #333; background: url(a.png) } b { color: #343434; background: url(b.png) }`
  )
  expect tab.texts(css(".group .note"))
    == ["Not merged into --gray-800: the contrast of b can't be measured."]
}

test "a change of hue is flagged, and can be ruled out" {
  tab = open_with(`a { fill: #f9f9f9; stroke: #fef8f7 }`)
  expect tab.texts(css(".group .note")) == ["1 hue change"]
  tab.click("Keep hues apart")
  expect tab.texts(css(".group .note"))
    == ["Not merged into --gray-25: #fef8f7 would change its hue."]
}
