import test_tabs
import ./pages { open_with, rewritten }

with test_tabs

test "a dropped file replaces the open stylesheet only if that's agreed to" {
  tab = open_with(`a { color: red }`)
  tab.click("Edit source")
  tab.add_file("other.css", "text/css", `b { color: #000 }`.bytes)
  tab.drop_files("Stylesheet", ["other.css"])
  expect tab.is_visible("Replace the stylesheet?")
  tab.click("Keep it")
  expect tab.value("Stylesheet") == `a { color: red }`

  tab.drop_files("Stylesheet", ["other.css"])
  tab.click("Replace it")
  expect rewritten(tab) == `b { color: var(--black) }`
}
