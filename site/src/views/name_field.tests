import test_tabs { BrowserTab, open_tab, role }
import ./pages { edit_source, open_with, palette, rename, rewritten }

with test_tabs

const source = `a { fill: red; stroke: blue; --gap: 0 }`

test "a name is tidied and used, and a blank one brings back the suggestion" {
  tab = open_with(source)
  rename(tab, "#ff0000", " --hot lava")
  expect tab.value("Name for #ff0000") == "hot-lava"
  tab.reload()
  expect rewritten(tab) == `a { fill: var(--hot-lava); stroke: var(--blue-700); --gap: 0 }`
  rename(tab, "#ff0000", "")
  expect tab.value("Name for #ff0000") == "red-450"
}

test "a name that's typed just before a download is in it" {
  tab = open_with(source)
  tab.type("Name for #ff0000", "lava")
  expect rewritten(tab).contains("var(--lava)")
}

test "a name that's taken or malformed is refused" {
  tab = open_with(source)
  for (name, problem) in [
    ("blue-700", "Another group is called --blue-700."),
    ("gap", "The stylesheet already uses --gap."),
    ("a);b", "Use letters, digits and dashes."),
  ] {
    rename(tab, "#ff0000", name)
    expect tab.texts(role(:alert)) == ["{problem} It's still --red-450."]
  }

  tab.press("escape")
  expect tab.value("Name for #ff0000") == "red-450" and tab.is_disabled("Undo")
}

test "undo takes back a whole drag, and then a name" {
  tab = open_with(source)
  rename(tab, "#ff0000", "lava")
  for tolerance in ["5", "6", "7"] { tab.type("Tolerance", tolerance) }
  tab.click("Undo")
  expect tab.value("Tolerance") == "4" and tab.value("Name for #ff0000") == "lava"
  tab.press("ctrl+z")
  expect tab.value("Name for #ff0000") == "red-450"
  tab.click("Redo")
  expect tab.value("Name for #ff0000") == "lava"
}

test "undo can't erase another tab's work" {
  tab = open_with(source)
  tab.type("Tolerance", "7")
  rename(open_tab("/"), "#ff0000", "lava")
  expect tab.value("Name for #ff0000") == "lava" and tab.is_disabled("Undo")
}

test "starting over forgets the names" {
  tab = open_with(source)
  rename(tab, "#ff0000", "lava")
  tab.click("Start over")
  tab.click("Clear it all")
  tab.type("Stylesheet", source)
  tab.click("Find its colors")
  expect tab.value("Name for #ff0000") == "red-450" and tab.is_disabled("Undo")
}

test "a group gets its name back when it's split from one that was renamed" {
  tab = open_with(`a { fill: red; stroke: red; color: #d00 }`)
  rename(tab, "#dd0000", "brick")
  tab.type("Tolerance", "10")
  rename(tab, "#ff0000", "lava")
  tab.type("Tolerance", "4")
  expect rewritten(tab) == `a { fill: var(--lava); stroke: var(--lava); color: var(--brick) }`
}

const light = `.a{color:#333}`
const dark = `.a{color:#eee}`
const both = `.a{color:#333} .b{color:#eee}`

// The dark theme is named last, and is left open.
fn with_two_themes() -> BrowserTab {
  tab = open_with(light)
  rename(tab, "#333333", "text")
  edit_source(tab, dark)
  rename(tab, "#eeeeee", "text")
  tab
}

test "two stylesheets may use one name, and where their colors meet, the one named last has it" {
  set_time_limit(120s)
  tab = with_two_themes()
  edit_source(tab, light)
  expect palette(tab) == ["--text: #333333"]
  edit_source(tab, both)
  expect palette(tab) == ["--text: #eeeeee", "--gray-800: #333333"]
  tab.reload()
  expect palette(tab) == ["--text: #eeeeee", "--gray-800: #333333"]
  edit_source(tab, light)
  expect palette(tab) == ["--text: #333333"]
}

test "a name that's typed again counts as the last, and that's saved and can be undone" {
  set_time_limit(120s)
  tab = with_two_themes()
  edit_source(tab, light)
  rename(tab, "#333333", "text")
  edit_source(tab, both)
  expect palette(tab) == ["--gray-50: #eeeeee", "--text: #333333"]
  tab.click("Undo")
  expect palette(tab) == ["--text: #eeeeee", "--gray-800: #333333"]
  tab.click("Redo")
  tab.reload()
  expect palette(tab) == ["--gray-50: #eeeeee", "--text: #333333"]
}

test "a name that's typed again counts as the last in another tab too" {
  set_time_limit(120s)
  tab = with_two_themes()
  other = open_tab("/")
  edit_source(tab, light)
  rename(tab, "#333333", "text")
  edit_source(tab, both)
  expect other.value("Name for #333333") == "text"
}

test "a name gets a number just while the open stylesheet has a variable of that name" {
  set_time_limit(120s)
  tab = open_with(light)
  rename(tab, "#333333", "ink")
  edit_source(tab, `.a{color:#333;--ink:0}`)
  expect palette(tab) == ["--ink-2: #333333"]
  edit_source(tab, light)
  expect palette(tab) == ["--ink: #333333"]
}

test "the keys undo and redo a name, once the focus has left its field" {
  tab = open_with(light)
  rename(tab, "#333333", "ink")
  tab.focus("Palette")
  tab.press("ctrl+z")
  expect tab.value("Name for #333333") == "gray-800"
  tab.press("ctrl+shift+z")
  expect tab.value("Name for #333333") == "ink"
}
