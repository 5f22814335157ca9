import json
import test_tabs { BrowserTab, css }
import ../helpers { color }
import ../palette/choices { Choices }
import ./pages { edit_source, headline, open_with, palette }

with test_tabs

const source = `.error { fill: #c0392b } .warn { fill: #c23a2b } .logo { fill: #c13929 }`

fn open_locks() -> BrowserTab {
  tab = open_with(source)
  tab.click("Locks")
  tab
}

fn pick(tab: BrowserTab, field: Str, query: Str) {
  tab.type(field, query)
  tab.click(css("[role=option]"))
}

test "guessed meanings are locked, until they're taken off" {
  tab = open_locks()
  expect tab.texts(css(".chip .option"))
    == ["medium red #c0392b in .error", "medium red #c23a2b in .warn"]
  expect headline(tab) == "3 colors → 2 names"
  tab.press_in("warning colors", "backspace")
  tab.reload()
  expect headline(tab) == "3 colors → 1 name"
}

test "giving a color a meaning takes away the one that it had" {
  tab = open_locks()
  pick(tab, "error colors", ".WARN red")
  expect tab.count(css(".chip")) == 2
  expect headline(tab) == "3 colors → 1 name"
}

test "a meaning of one's own locks too, and frees its colors when it's removed" {
  tab = open_locks()
  for _ in 0..2 {
    tab.type("New meaning", "Brand")
    tab.click("Add a meaning")
  }

  expect tab.is_visible("That meaning is already here.")
  pick(tab, "brand colors", "logo")
  expect headline(tab) == "3 colors → 3 names"
  tab.click("Remove brand")
  expect headline(tab) == "3 colors → 2 names"
}

test "a single color can be kept separate" {
  tab = open_locks()
  pick(tab, "Separate colors", "#c139")
  expect headline(tab) == "3 colors → 3 names"
}

test "an exact color keeps its value, and others still join it" {
  tab = open_locks()
  pick(tab, "Exact colors", "#c13929")
  tab.click("Palette")
  expect tab.texts(css(".group .words .hex")) == ["#c23a2b", "#c13929"]
}

test "error and warning are still apart after some work on another stylesheet" {
  set_time_limit(120s)
  tab = open_locks()
  pick(tab, "error colors", "logo")
  edit_source(tab, `a { fill: blue }`)
  tab.click("Locks")
  pick(tab, "error colors", "blue")
  edit_source(tab, source)
  expect headline(tab) == "3 colors → 2 names"
}

test "no picker changes what's chosen for a color that isn't in the stylesheet" {
  set_time_limit(120s)
  absent = color("#abc")
  var before = Choices {
    own_meanings: ["brand"],
    separate: Set.of([absent]),
    pinned: Set.of([absent]),
  }

  before.meanings[absent] = read_name(each("error", "brand"))
  before.names.give(absent, "mist")

  tab = open_locks()
  tab.store(:local, "choices", json.encode(before))
  for label in tab.texts(css(".picker .title strong")) {
    pick(tab, "{label} colors", "logo")
    tab.press_in("{label} colors", "backspace")
    now = json.decode<Choices>(tab.stored(:local, "choices") else "")
    expect now.separate.has(absent) and now.pinned.has(absent)
    expect now.meanings.get(absent) == before.meanings.get(absent) and now.names == before.names
  }
}

test "adding a color to a meaning leaves the others to be guessed from the next stylesheet" {
  set_time_limit(120s)
  first = `.error{color:#c0392b} .flag{color:#e00090}`
  tab = open_with(first)
  tab.click("Locks")
  pick(tab, "error colors", "#e00090")
  edit_source(tab, `.error{color:#c43c2c} .warning{color:#c0392b}`)
  expect palette(tab) == ["--error-550: #c43c2c", "--warning-550: #c0392b"]
  edit_source(tab, first)
  expect tab.texts(css(".group .note")) == ["Locked as error", "Locked as error"]
}

test "removing a color from a meaning leaves the others to be guessed from the next stylesheet" {
  set_time_limit(120s)
  tab = open_with(`.error{color:#c0392b;fill:#e00090}`)
  tab.click("Locks")
  tab.press_in("error colors", "backspace")
  edit_source(tab, `.error{color:#c43c2c;fill:#e00090} .warning{color:#c0392b}`)
  expect palette(tab)
    == ["--error-550: #c43c2c", "--warning-550: #c0392b", "--magenta-500: #e00090"]
}

const ambiguous = `.error{color:#b45a1e} .warning-icon{color:#b45a1e} .success{color:#b65c1e}`

test "a color with several meanings is shown with where each comes from" {
  tab = open_with(ambiguous + `a, .danger{fill:#b45a1e;stroke:#b45a1e} :root{--warn:#b45a1e}`)
  tab.click("Locks")
  expect tab.texts(css(".ambiguous .option")) == ["medium brown #b45a1e"]
  expect tab.texts(css(".ambiguous p"))
    == ["Used for error in .error, .danger", "Used for warning in .warning-icon, --warn"]
  expect tab.value("Meaning of #b45a1e") == "error and warning"
}

test "a color with several meanings can be given one meaning or none instead" {
  tab = open_with(ambiguous)
  tab.click("Locks")
  for (option, names) in [
    ("No meaning", "1 name"), ("Means error", "2 names"), ("Means success", "1 name"),
  ] {
    tab.type("Meaning of #b45a1e", option)
    expect headline(tab) == "2 colors → {names}"
  }

  tab.reload()
  expect headline(tab) == "2 colors → 1 name"
}

test "a color with two meanings keeps both when another is locked as an error" {
  tab = open_with(ambiguous)
  tab.click("Locks")
  pick(tab, "error colors", "success")
  expect tab.value("Meaning of #b45a1e") == "error and warning"
  expect headline(tab) == "2 colors → 2 names"
}

test "a color with every meaning fits a phone" {
  tab = open_with(`.error, .success, .warning, .info { fill: #b45a1e }`)
  tab.resize(320, 800)
  tab.click("Locks")
  expect not tab.overflows_horizontally(css("html"))
  tab.click("Palette")
  tab.click("Review --brown-500")
  expect not tab.overflows_horizontally(css(".original"))
}
