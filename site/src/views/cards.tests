// The distances and ratios here were worked out by a separate program.
import test_tabs { css }
import ./pages { headline, open_with }

with test_tabs

test "each card describes its merge, and follows the tolerance" {
  tab = open_with(
    `a { fill: #c00; stroke: #333; caret-color: #333; outline-color: #3a3a3a; border-color: #343434 }`
  )
  expect tab.texts(css(".group .words")) == ["very dark gray #333333", "medium vivid red #cc0000"]
  expect tab.texts(css(".group .summary")) == [
    "3 colors in 4 places. The largest change is ΔE 2.3, visible side by side.",
    "1 color in 1 place, unchanged.",
  ]
  tab.type("Tolerance", "2")
  expect headline(tab) == "4 colors → 3 names"
  tab.type("Tolerance", "0")
  tab.reload()
  expect headline(tab) == "4 colors → 4 names"
}

test "a merge that would cost contrast is refused, and the card says why" {
  // Each gray has 4.5 on its own background, and wouldn't on the other's.
  tab = open_with(
    `.day { color: #727272; background: #fff } .night { color: #797979; background: #000 }`
  )
  expect tab.texts(css(".group .note"))
    == ["Not merged into --gray-500: the contrast of .night would fall to 4.36."]
  tab.click("7:1")
  expect tab.texts(css(".group .note"))
    == ["Not merged into --gray-500: the contrast of .night would fall to 4.36."]
  tab.click("3:1")
  expect headline(tab) == "4 colors → 3 names"
}

test "the colors of a pair that can't be measured stay as they are" {
  tab = open_with(
    `a { color: #333; background: url(a.png) } b { color: #343434; background: url(b.png) }`
  )
  expect tab.texts(css(".group .note"))
    == ["Not merged into --gray-800: the contrast of b can't be measured."]
}

test "a change of hue is flagged, and can be ruled out" {
  tab = open_with(`a { fill: #f9f9f9; stroke: #fef8f7 }`)
  expect tab.texts(css(".group .note")) == ["1 hue change"]
  tab.click("Keep hues apart")
  expect tab.texts(css(".group .note"))
    == ["Not merged into --gray-25: #fef8f7 would change its hue."]
}

test "a merge that would erase a difference is refused, and the card says which" {
  tab = open_with(`.pager{color:#fbfbfb} .pager:hover{color:#f5f5f5}`)
  expect tab.texts(css(".group .note")) == [
    "Not merged into --gray-25: the state difference of .pager:hover against .pager would fall from ΔE 1.2 to 0.0.",
  ]
  tab.click("ΔE 2")
  tab.reload()
  expect headline(tab) == "2 colors → 1 name"
  tab.click("ΔE 1")
  expect headline(tab) == "2 colors → 2 names"
  tab.click("None")
  expect headline(tab) == "2 colors → 1 name"
  tab.click("Undo")
  expect headline(tab) == "2 colors → 2 names"
}

test "a card names the difference that stopped a merge, even if a nearer group is ruled out for another reason" {
  tab = open_with(
    `.error{fill:#c00;stroke:#c00} a{color:#c40000;fill:#c40000} .ok{color:#c40000} .ok:hover{color:#ce0000}`
  )
  expect tab.texts(css(".group:first-child .note")) == [
    "Locked as success",
    "Not merged into --error-550: #ce0000 and #cc0000 are locked apart.",
    "Not merged into --success-600: the state difference of .ok:hover against .ok would fall from ΔE 2.1 to 0.0.",
  ]
}

test "a card names a difference that only stops the other group from coming to this one" {
  // #767676 can't become #777777 on white, and #777777 is only just far enough from #747474.
  tab = open_with(
    `a{color:#767676;background:#fff} .z{fill:#777;stroke:#777} .b{outline:solid #777;background:#747474} .c{background:#747474;fill:#747474}`
  )
  tab.type("Tolerance", "0.5")
  expect tab.texts(css(".group .note")) == [
    "Not merged into --gray-500-2: the contrast of a would fall to 4.47.",
    "Not merged into --gray-500-2: the edge difference of .b would fall from ΔE 1.2 to 0.8.",
  ]
}
