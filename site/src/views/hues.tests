// The distances here were worked out by a separate program.
import test_tabs { css }
import ./pages { open_with }

with test_tabs

test "a lost tint is called out until the color is kept separate" {
  tab = open_with(`a { fill: #f9f9f9; stroke: #fef8f7; color: #333; caret-color: #3a3a3a }`)
  tab.click("Hue warnings 1")
  expect tab.texts(css(".story p")) == [
    "reddish white #fef8f7",
    "Becomes --gray-25, nearly white. ΔE 2.8: 2.2 grayer.",
    "It loses its tint of red.",
    "To you, the change is about ΔE 1.4, barely visible.",
  ]
  tab.click("Keep separate #fef8f7")
  expect tab.is_visible("No merge changes a hue enough to notice.")
}

test "look-alikes follow the reader's vision" {
  tab = open_with(`a { fill: #c0392b; stroke: #5f7a1e; color: #25c }`)
  tab.click("Hue warnings")
  expect tab.texts(css(".look-alike strong")) == ["medium red", "medium olive"]
  expect tab.texts(css(".look-alike .gap")) == ["ΔE 1.7 to you, 50.3 to most people"]
  tab.type("Your color vision", "Blue-blind (tritanopia)")
  expect tab.is_visible("None were found for tritanopia.")
}
