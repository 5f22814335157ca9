import test_tabs { BrowserTab, open_tab, role }
import ./pages { open_with, rewritten }

with test_tabs

test "a dropped file replaces the open stylesheet only if that's agreed to" {
  tab = open_with(`a { color: red }`)
  tab.click("Edit source")
  tab.add_file("other.css", "text/css", `b { color: #000 }`.bytes)
  tab.drop_files("Stylesheet", ["other.css"])
  expect tab.is_visible("Replace the stylesheet?")
  tab.click("Keep it")
  expect tab.value("Stylesheet") == `a { color: red }`

  tab.drop_files("Stylesheet", ["other.css"])
  tab.click("Replace it")
  expect rewritten(tab) == `b { color: var(--black) }`
}

type Work = pasted | edited | saved | saved_elsewhere | named
type Mishap = reload | dropped_file | sample | own_save | other_tab_saves

const precious = `.precious { color: red }`

// Leaves the word "precious" somewhere in the page.
fn tab_with(work: Work) -> BrowserTab {
  tab = if work is :pasted {
    open_tab("/")
  } else {
    open_with(if work is :saved { precious } else { `a { color: red }` })
  }

  if work is :edited | :saved | :saved_elsewhere { tab.click("Edit source") }
  match work {
    :pasted | :edited => tab.type("Stylesheet", precious)
    :saved_elsewhere => save_in_another_tab(precious)
    :named => tab.type("Name for #ff0000", "precious")
    :saved => {}
  }

  tab
}

// Adds a rule to whatever is saved.
fn save_in_another_tab(rule: Str) {
  tab = open_tab("/")
  if tab.is_visible("Edit source") { tab.click("Edit source") }
  tab.type("Stylesheet", tab.value("Stylesheet") + rule)
  tab.click("Find its colors")
}

test "nothing that was typed is lost without a question" {
  set_time_limit(180s)
  tab = tab_with(each(Work.all))
  tab.add_file("other.css", "text/css", `b { color: #000 }`.bytes)
  match each(Mishap.all) {
    :reload => tab.reload()
    :dropped_file => if tab.is_visible("Stylesheet") { tab.drop_files("Stylesheet", ["other.css"]) }
    :sample => if tab.is_visible("Try a sample theme") { tab.click("Try a sample theme") }
    :own_save => if tab.is_visible("Find its colors") { tab.click("Find its colors") }
    :other_tab_saves => save_in_another_tab(`b { color: #000 }`)
  }

  expect tab.is_visible("Replace the stylesheet?")
    or tab.browser_messages().has("Leave site?")
    or ["Stylesheet", "Name for #ff0000"].any(
      it => tab.is_visible(it) and tab.value(it).contains("precious")
    )
    or ["document", "choices"].any(key => (tab.stored(:local, key) else "").contains("precious"))
}

test "leaving the page brings no question once the typing is saved" {
  tab = tab_with(:named)
  tab.press("enter")
  tab.click("Edit source")
  tab.reload()
  expect tab.browser_messages().is_empty()
}

// These may stand before a stylesheet or a page, and say nothing of which it is.
const lead_ins = ["", "\u{feff}", " \n\t", "<!-- <b> -->\n", "/* <b> */ ", "<!--a--><!--b--> /**/"]

const tags = [
  "<style>", `<STYLE media="print">`, "<!DOCTYPE html>", "<html\nlang=en>", "<svg><style>",
  `<?xml version="1.0"?>`, "<link rel=stylesheet href=a.css>", "</style>",
]

// Whether each is refused as HTML when it's dropped on the page.
fn are_refused(sources: [Text]) -> List<Bool> {
  tab = open_with(`a { color: red }`)
  tab.click("Edit source")
  sources.map(source => {
    tab.add_file("theme.css", "text/css", source.bytes)
    tab.drop_files("Stylesheet", ["theme.css"])
    is_accepted = tab.is_visible("Replace the stylesheet?")
    if is_accepted { tab.click("Keep it") }
    not is_accepted and tab.has_text(role(:alert), "only the CSS")
  })
}

test "a file is refused just if it begins with a tag, whatever comments come first" {
  set_time_limit(120s)
  rule = `a { color: red; content: "<b>" }`
  pages = lead_ins.flat_map(lead_in => tags.map(tag => lead_in + tag + rule))
  sheets = lead_ins.flat_map(lead_in => [lead_in + rule, "{lead_in}<!-- {rule} -->"])
  expect are_refused(pages + sheets) == pages.map(_ => true) + sheets.map(_ => false)
}
