import test_tabs { css }
import ./pages { open_with }

test "each thread runs from its place in the source to its group" with test_tabs {
  tab = open_with(`a { fill: #c00; stroke: #333; color: #343434 }`)
  expect tab.texts(css(".knot")) == ["gray", "red"]
  expect tab.attribute(css("path:first-child[fill]"), "d")
    == "M 0 0 v 12 C 0 56 2 56 2 100 h 1 C 3 56 1 56 1 12 V 0 Z"
  expect tab.attribute(css("path:first-child[fill]"), "fill") == "#cc0000ff"
  expect tab.attribute(css(".knot:first-child"), "style")?.contains("flex-grow: 2") == true
}
