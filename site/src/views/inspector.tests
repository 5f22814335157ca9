import test_tabs { BrowserTab, css }
import ./pages { headline, is_styled, open_with }

with test_tabs

fn review_grays() -> BrowserTab {
  tab = open_with("a \{ fill: #3A3A3A; stroke: #333 }\nb \{ fill: rgb(51 51 51) }")
  tab.click("Review --gray-800")
  tab
}

test "each color's change and places are spelled out" {
  tab = review_grays()
  expect tab.texts(css(".becomes")) == [
    "Becomes --gray-800. Its value stays.",
    "Becomes --gray-800, very dark gray. ΔE 2.3: 3.2 darker.",
  ]
  expect tab.texts(css(".uses li")) == [
    `Line 1: a { stroke: #333 }`,
    `Line 2: b { fill: rgb(51 51 51) }`,
    `Line 1: a { fill: #3A3A3A }`,
  ]
}

test "a color that's kept separate gets its own name, and can rejoin" {
  tab = review_grays()
  tab.click("Keep separate #3a3a3a")
  expect tab.texts(css(".becomes"))[1] == "Becomes --gray-750. Its value stays."
  tab.click("Keep separate #3a3a3a")
  tab.click("Done")
  expect headline(tab) == "2 colors → 1 name"
}

test "a color that keeps its exact value gives it to the group" {
  tab = review_grays()
  tab.click("Keep exact value #3a3a3a")
  tab.reload()
  expect tab.texts(css(".group .words")) == ["very dark gray #3a3a3a"]
}

test "colors with different meanings stay apart at any tolerance" {
  tab = review_grays()
  tab.type("Meaning of #333333", "Means error")
  tab.type("Meaning of #3a3a3a", "Means success")
  tab.reload()
  tab.type("Tolerance", "15")
  expect tab.texts(css(".group .note")) == [
    "Locked as success",
    "Not merged into --error-800: #3a3a3a and #333333 are locked apart.",
    "Locked as error",
  ]
}

test "a swatch shows the old color beside the new" {
  tab = review_grays()
  expect is_styled(tab, ".original:last-child .half:first-child span", "#3a3a3a")
  expect is_styled(tab, ".original:last-child .half:last-child span", "#333333")
}

test "a long list of places opens on request" {
  tab = open_with(`a { border-color: red red red red }`)
  tab.click("Review --red-450")
  expect tab.count(css(".uses .hex")) == 3
  tab.click("Show all 4 places")
  expect tab.count(css(".uses .hex")) == 4
}

test "a color with several meanings can be given one, and then have them back" {
  tab = open_with(`.error, .warn { fill: #b45a1e } .danger { fill: #b65c1e }`)
  expect tab.texts(css(".group .note")).has("Locked as error and warning")
  tab.click("Review --brown-500")
  expect tab.value("Meaning of #b45a1e") == "error and warning"
  tab.type("Meaning of #b45a1e", "Means error")
  expect headline(tab) == "2 colors → 1 name"
  tab.type("Meaning of #b45a1e", "Means error and warning")
  expect headline(tab) == "2 colors → 2 names"
}
