// The distances here are the ticket's.
import json
import test_tabs { BrowserTab, css }
import ../helpers { color }
import ../palette/choices { Choices }
import ../palette/joins { Join }
import ../palette/names { Name }
import ./pages { edit_source, headline, open_with, rewritten }

with test_tabs

const grays = `.a{color:#333} .b{color:#333} .c{color:#444}`
const take_back = "Take back the join of #444444 to #333333"

fn open_joined(source: Str, pairs: [(Str, Str)], choices: Choices = Choices {}) -> BrowserTab {
  tab = open_with(source)
  joins = pairs.map(((from, into)) => Join { from: color(from), into: color(into) })
  tab.store(:local, "choices", json.encode(Choices { ..choices, joins }))
  tab.reload()
  tab
}

fn notes(tab: BrowserTab) -> List<Text> { tab.texts(css(".join p")) }

// The report's last section.
fn reported_merges(tab: BrowserTab) -> Text {
  tab.click("Contrast")
  tab.click("Download report")
  tab.click("Palette")
  file = tab.downloads().last() else panic("nothing was downloaded")
  file.text().cut_text("\nMerges, ").1 else panic("the report has no merges")
}

test "the card, the report and Review describe a join" {
  tab = open_joined(grays, [("#444", "#333")])
  expect notes(tab) == ["The dark gray #444444 was joined by hand to #333333."]
  expect tab.has_text(css("aside"), "side by side, unless you joined it by hand. ΔE is")
  expect reported_merges(tab) == """
    within ΔE 4.0 or by hand
    ================================

    --gray-800: #333333, very dark gray
      2 colors in 3 places. The largest change is ΔE 5.6, plainly visible.
      The dark gray #444444 was joined by hand to #333333.
      Replaces #444444, dark gray. ΔE 5.6: 7.6 darker.

    """
  tab.click("Review --gray-800")
  expect tab.texts(css(".becomes"))[1] == "Becomes --gray-800, very dark gray. ΔE 5.6: 7.6 darker."
}

test "each join is taken back by itself, and Undo covers that" {
  tab = open_joined(grays + ` .d{color:#555}`, [("#555", "#444"), ("#444", "#333")])
  expect rewritten(tab).replace("var(--gray-800)", "x")
    == `.a{color:x} .b{color:x} .c{color:x} .d{color:x}`
  expect notes(tab) == [
    "The dark gray #555555 was joined by hand to #444444.",
    "The dark gray #444444 was joined by hand to #333333, with 1 other color.",
  ]
  tab.click(take_back)
  expect rewritten(tab).ends_with(`.c{color:var(--gray-700)} .d{color:var(--gray-700)}`)
  expect tab.texts(css(".group .hex")) == ["#444444", "#333333"]
  tab.click("Undo")
  tab.click("Take back the join of #555555 to #444444")
  expect rewritten(tab).ends_with(`.c{color:var(--gray-800)} .d{color:var(--gray-650)}`)
  tab.click(take_back)
  expect headline(tab) == "3 colors → 3 names"
  expect tab.has_text(css("aside"), "side by side. ΔE is")
}

test "a join that can't be made any more says why, and is made again once it can be" {
  tab = open_joined(`a{color:#444;background:#fff} .z{fill:#888}`, [("#444", "#888")])
  why = "The dark gray #444444 can't join #888888 in --gray-450 now: the contrast of a would fall to 3.54."
  expect headline(tab) == "3 colors → 3 names"
  expect tab.texts(css(".group:last-child .join p")) == [why]
  expect reported_merges(tab).starts_with("within ΔE 4.0\n") and reported_merges(tab).contains(why)
  tab.click("3:1")
  expect headline(tab) == "3 colors → 2 names"
  tab.click("4.5:1")
  tab.click("Take back the join of #444444 to #888888")
  tab.click("3:1")
  expect headline(tab) == "3 colors → 3 names" and notes(tab) == []
}

test "a join that does nothing says so, unless one of its values is missing" {
  tab = open_joined(grays, [("#444", "#333")])
  tab.type("Tolerance", "6")
  expect notes(tab) == [
    "The dark gray #444444 is in one group with #333333 anyway, so joining them does nothing now.",
  ]
  edit_source(tab, each(`a{color:#333}`, `a{color:#444}`))
  expect notes(tab) == []
}

test "a join isn't said to be refused once a later one has brought its values together" {
  tab = open_joined(`a{color:#444;background:#fff} .z{fill:#888}`, [
    ("#444", "#888"), ("#888", "#444"),
  ])
  expect notes(tab) == [
    "The dark gray #444444 is in one group with #888888 anyway, so joining them does nothing now.",
    "The medium gray #888888 was joined by hand to #444444.",
  ]
}

test "a group that joined keeps its name, even if the other's is changed or cleared" {
  tab = open_joined(grays, [("#444", "#333")], Choices {
    names: Map.of([color("#444")], it => (it, Name("ink"))),
  })

  for name in ["coal", ""] {
    tab.type("Name for #333333", name)
    tab.press("enter")
  }

  expect tab.value("Name for #333333") == "gray-800"
  tab.click(take_back)
  expect tab.value("Name for #444444") == "ink"
}
