// The distances here were worked out by a separate program.
import json
import test_tabs { BrowserTab, css, open_tab, role }
import ../helpers { color }
import ../palette/choices { Choices }
import ../palette/joins { Join }
import ../palette/names { Name }
import ./pages { edit_source, headline, open_with, palette, rename, report_text, rewritten }

with test_tabs

const grays = `.a{color:#333} .b{color:#333} .c{color:#444}`
const take_back = "Take back the join of #444444 to #333333"

fn open_joined(source: Str, pairs: [(Str, Str)], choices: Choices = Choices {}) -> BrowserTab {
  tab = open_with(source)
  joins = pairs.map(((from, into)) => Join { from: color(from), into: color(into) })
  tab.store(:local, "choices", json.encode(Choices { ..choices, joins }))
  tab.reload()
  tab
}

fn notes(tab: BrowserTab) -> List<Text> { tab.texts(css(".join p")) }

// The report's last section.
fn reported_merges(tab: BrowserTab) -> Text {
  report = report_text(tab)
  tab.click("Palette")
  report.cut_text("\nMerges, ").1 else panic("the report has no merges")
}

test "the card, the report and Review describe a join" {
  tab = open_joined(grays, [("#444", "#333")])
  expect notes(tab) == ["The dark gray #444444 was joined by hand to #333333."]
  expect tab.has_text(css("aside"), "side by side, unless you joined it by hand. ΔE is")
  expect reported_merges(tab) == """
    within ΔE 4.0 or by hand
    ================================

    --gray-800: #333333, very dark gray
      2 colors in 3 places. The largest change is ΔE 5.6, plainly visible.
      The dark gray #444444 was joined by hand to #333333.
      Replaces #444444, dark gray. ΔE 5.6: 7.6 darker.

    """
  tab.click("Review --gray-800")
  expect tab.texts(css(".becomes"))[1] == "Becomes --gray-800, very dark gray. ΔE 5.6: 7.6 darker."
}

test "each join is taken back by itself, and Undo covers that" {
  tab = open_joined(grays + ` .d{color:#555}`, [("#555", "#444"), ("#444", "#333")])
  expect rewritten(tab).replace("var(--gray-800)", "x")
    == `.a{color:x} .b{color:x} .c{color:x} .d{color:x}`
  expect notes(tab) == [
    "The dark gray #555555 was joined by hand to #444444.",
    "The dark gray #444444 was joined by hand to #333333, with 1 other color.",
  ]
  tab.click(take_back)
  expect rewritten(tab).ends_with(`.c{color:var(--gray-700)} .d{color:var(--gray-700)}`)
  expect tab.texts(css(".group .hex")) == ["#444444", "#333333"]
  tab.click("Undo")
  tab.click("Take back the join of #555555 to #444444")
  expect rewritten(tab).ends_with(`.c{color:var(--gray-800)} .d{color:var(--gray-650)}`)
  tab.click(take_back)
  expect headline(tab) == "3 colors → 3 names"
  expect tab.has_text(css("aside"), "side by side. ΔE is")
}

test "a join that can't be made any more says why, and is made again once it can be" {
  tab = open_joined(`a{color:#444;background:#fff} .z{fill:#888}`, [("#444", "#888")])
  why = "The dark gray #444444 can't join #888888 in --gray-450 now: the contrast of a would fall to 3.54."
  expect headline(tab) == "3 colors → 3 names"
  expect tab.texts(css(".group:last-child .join p")) == [why]
  expect reported_merges(tab).starts_with("within ΔE 4.0\n") and reported_merges(tab).contains(why)
  tab.click("3:1")
  expect headline(tab) == "3 colors → 2 names"
  tab.click("4.5:1")
  tab.click("Take back the join of #444444 to #888888")
  tab.click("3:1")
  expect headline(tab) == "3 colors → 3 names" and notes(tab) == []
}

test "a join that does nothing says so, unless one of its values is missing" {
  tab = open_joined(grays, [("#444", "#333")])
  tab.type("Tolerance", "6")
  expect notes(tab) == [
    "The dark gray #444444 is in one group with #333333 anyway, so joining them does nothing now.",
  ]
  edit_source(tab, each(`a{color:#333}`, `a{color:#444}`))
  expect notes(tab) == []
}

test "a join isn't said to be refused once a later one has brought its values together" {
  tab = open_joined(`a{color:#444;background:#fff} .z{fill:#888}`, [
    ("#444", "#888"), ("#888", "#444"),
  ])
  expect notes(tab) == [
    "The dark gray #444444 is in one group with #888888 anyway, so joining them does nothing now.",
    "The medium gray #888888 was joined by hand to #444444.",
  ]
}

test "a group that joined keeps its name, even if the other's is changed or cleared" {
  var choices = Choices {}
  choices.names.give(color("#444"), "ink")
  tab = open_joined(grays, [("#444", "#333")], choices)
  for name in ["coal", ""] { rename(tab, "#333333", name) }
  expect tab.value("Name for #333333") == "gray-800"
  tab.click(take_back)
  expect tab.value("Name for #444444") == "ink"
}

fn join_to(tab: BrowserTab, hex: Str, name: Str) {
  rename(tab, hex, name)
  tab.click("Join --{name}")
}

fn offered(tab: BrowserTab) -> List<Text> { tab.texts(css(".offer button, .offer p")) }

test "another group's name brings an offer, and nothing changes until it's taken" {
  tab = open_with(grays)
  rename(tab, "#444444", "gray-800")
  expect tab.texts(role(:alert)) == ["Another group is called --gray-800. It's still --gray-700."]
  expect offered(tab) == [
    "Join --gray-800",
    "The largest change would be ΔE 5.6, plainly visible. The dark gray #444444 becomes very dark gray: 7.6 darker.",
  ]
  expect palette(tab).size == 2 and tab.is_disabled("Undo")

  tab.click("Join --gray-800")
  expect tab.is_focused(css(".group"))
  expect palette(tab) == ["--gray-800: #333333"]
  expect rewritten(tab).replace("var(--gray-800)", "x") == `.a{color:x} .b{color:x} .c{color:x}`
  expect notes(tab) == ["The dark gray #444444 was joined by hand to #333333."]
  tab.click("Undo")
  expect palette(tab) == ["--gray-700: #444444", "--gray-800: #333333"]
  expect tab.value("Name for #444444") == "gray-700" and offered(tab) == []
  tab.click("Redo")
  expect headline(tab) == "2 colors → 1 name"
}

test "the group that's named gives its value, though the other is used more" {
  tab = open_with(grays)
  join_to(tab, "#333333", "gray-700")
  expect palette(tab) == ["--gray-700: #444444"]
}

test "Escape drops the offer, wherever the focus is" {
  tab = open_with(grays)
  rename(tab, "#444444", " --gray 800")
  tab.focus(each("Name for #444444", "Join --gray-800", "Download CSS"))
  expect tab.is_visible("Join --gray-800")
  tab.press("escape")
  expect offered(tab) == [] and tab.count(role(:alert)) == 0
  expect tab.value("Name for #444444") == "gray-700" and tab.is_disabled("Undo")
}

test "the offer follows the groups, and goes when he types again" {
  tab = open_with(grays + ` .d{color:#444} .e{color:#484848}`)
  rename(tab, "#444444", "gray-800")
  expect offered(tab)[1].contains("ΔE 6.9")
  tab.type("Tolerance", "0")
  expect offered(tab)[1].contains("ΔE 5.6")
  tab.type("Name for #444444", "gray-80")
  expect offered(tab) == []
}

test "a join outlasts a reload and another stylesheet, and the name comes back without it" {
  tab = open_with(grays)
  rename(tab, "#444444", "ink")
  join_to(tab, "#444444", "gray-800")
  expect palette(tab) == ["--gray-800: #333333"]
  tab.reload()
  expect palette(tab) == ["--gray-800: #333333"]
  edit_source(tab, `.a{color:#333} .b{color:#555}`)
  expect headline(tab) == "2 colors → 2 names"
  edit_source(tab, grays)
  expect palette(tab) == ["--gray-800: #333333"]
  tab.click(take_back)
  expect palette(tab) == ["--ink: #444444", "--gray-800: #333333"]
}

test "a join belongs to the group's value, and not to its other colors" {
  tab = open_with(grays + ` .d{color:#444} .e{color:#484848}`)
  join_to(tab, "#444444", "gray-800")
  expect headline(tab) == "3 colors → 1 name"
  tab.type("Tolerance", "0")
  expect palette(tab) == ["--gray-700-2: #484848", "--gray-800: #333333"]
  expect rewritten(tab).ends_with(`.d{color:var(--gray-800)} .e{color:var(--gray-700-2)}`)
  tab.type("Tolerance", "4")
  expect headline(tab) == "3 colors → 1 name"
}

test "a second join counts the colors that the first brought" {
  tab = open_with(grays + ` .d{color:#555}`)
  join_to(tab, "#555555", "gray-700")
  rename(tab, "#444444", "gray-800")
  expect offered(tab)[1].contains("#555555 becomes very dark gray")
  tab.click("Join --gray-800")
  expect palette(tab) == ["--gray-800: #333333"]
  tab.click(take_back)
  expect palette(tab) == ["--gray-700: #444444", "--gray-800: #333333"]
}

test "a join that changes a hue says so first, and gets a hue warning" {
  tab = open_with(`.a{color:#1f6bc4} .b{color:#7b49c3}`)
  rename(tab, "#7b49c3", "blue-550")
  expect offered(tab)[1].contains("ΔE 20.6")
  expect offered(tab)[2] == "#7b49c3: Its hue changes from purple to blue."
  tab.click("Join --blue-550")
  expect headline(tab) == "2 colors → 1 name"
  tab.click("Hue warnings 1")
  expect tab.texts(css(".was .hex")) == ["#7b49c3"]
}

test "a variable of the stylesheet's own brings no offer" {
  tab = open_with(`:root{--brand:#333} .c{color:#444}`)
  rename(tab, "#444444", "brand")
  expect tab.texts(role(:alert)) == ["The stylesheet already uses --brand. It's still --gray-700."]
  expect offered(tab) == []
}

test "a join that would break a rule isn't offered, until its difference is let go" {
  tab = open_with(`a{color:#333} a:hover{color:#444}`)
  rename(tab, "#444444", "gray-800")
  expect offered(tab) == [
    "It can't join --gray-800: the state difference of a:hover against a would fall from ΔE 5.6 to 0.0.",
  ]
  tab.click("Differences")
  tab.click("Let go #333333 and #444444")
  tab.click("Palette")
  join_to(tab, "#444444", "gray-800")
  tab.click("Differences 1")
  expect tab.texts(css("tbody .result")) == ["Lost, let go"]
}

test "a join isn't offered if it would take text below a lower level that it met" {
  tab = open_with(`body{background:#fff} .hint{color:#888}`)
  rename(tab, "#888888", "white")
  expect offered(tab) == ["It can't join --white: the contrast of .hint would fall to 1.00."]
}

test "a join isn't offered if text would fail on a see-through box, whether the box or the page moves" {
  tab = open_with(
    `body{color:#6e6e6e;background:#fff} code{background:#0000000d} .z{fill:#0000001a;stroke:#f9f9f9}`
  )
  tab.type("Tolerance", "0")
  (hex, name, ratio) = each(("#0000000d", "black-a10", "4.04"), ("#ffffff", "gray-25", "4.31"))
  rename(tab, hex, name)
  expect offered(tab) == ["It can't join --{name}: the contrast of code would fall to {ratio}."]
}

test "an exact color's join is refused for the stylesheet's reason, if it has one too" {
  exact = ["#444444", "#555555", "#666666"]
  tab = open_joined(
    `.a{fill:#444;stroke:hsl(from #555 h s 40%)} .b{color:#666;background:url(x.png)} .z{fill:#111}`,
    [],
    Choices { tolerance: 0.0, pinned: Set.of(exact.map(it => color(it))) },
  )
  reasons = [
    "#444444 keeps its exact value",
    "another color is made from #555555",
    "the contrast of .b can't be measured",
  ]
  for i, hex in exact {
    rename(tab, hex, "gray-950")
    expect offered(tab) == ["It can't join --gray-950: {reasons[i]}."]
    tab.press("escape")
  }
}

test "the contrast list has a pair's figures after a join" {
  tab = open_with(`a{color:#444;background:#fff} .z{fill:#333}`)
  join_to(tab, "#444444", "gray-800")
  expect report_text(tab).contains("9.73 before, 12.63 after\n  --gray-800 on --white")
}

test "two tabs' joins are both kept" {
  tab = open_with(grays + ` .d{color:#555}`)
  rename(tab, "#555555", "gray-700")
  join_to(open_tab("/"), "#333333", "gray-700")
  tab.click("Join --gray-700")
  expect palette(tab) == ["--gray-700: #444444"]
}

test "on a phone, the offer and the way back fit the card, even with a long name" {
  set_time_limit(120s)
  tab = open_tab("/")
  tab.resize(320, 800)
  tab.click("Try a sample theme")
  name = each("gray-550", "sidebarnavigation".repeat(4))
  rename(tab, "#6f6f6f", name)
  rename(tab, "#6b7178", name)
  for part in ["html", ".group:has(.offer)", ".offer", ".offer button"] {
    expect not tab.overflows_horizontally(css(part))
  }

  tab.click("Join --{name}")
  expect headline(tab) == "200 colors → 44 names"
  for part in ["html", ".group:has(.join)"] { expect not tab.overflows_horizontally(css(part)) }
  tab.click("Take back the join of #6b7178 to #6f6f6f")
  expect headline(tab) == "200 colors → 45 names"
}
