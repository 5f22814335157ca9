// The report to hand on with the stylesheet, as plain text.
import ../color/contrast { ratio_text }
import ../color/words { describe }
import ../css/differences/differences { gap_text }
import ../css/sheet { Sheet }
import ./choices { Choices }
import ./conversion { Conversion }
import ./difference_rows { DifferenceRow, ink_story, list_differences, summarize_differences }
import ./groups { Group, Member, list_groups }
import ./outcomes { Outcome, list_outcomes, pair_names, summarize }

pub const html_limit = "Colors that meet only through the HTML, such as two unrelated classes on one element, aren't checked or protected."

pub const unchecked_limit = "Colors that can't be measured aren't checked for differences. Those depend on a picture, a calculation, another file or currentColor."

pub fn write_report(name: Str, sheet: Sheet, conversion: Conversion, choices: Choices) -> Text {
  rows = list_differences(sheet, conversion, choices)
  outcomes = list_outcomes(conversion)
  tolerance = choices.tolerance.to_fixed(1)
  exception = if conversion.has_joins() { " or by hand" } else { "" }
  sections = [
    section(
      "Contrast in {name}",
      [summarize(outcomes, choices.level.label), html_limit]
        + outcomes.map(it => outcome_text(it, conversion)),
    ),
    section("Not measured, so kept exactly", sheet.pairs.unmeasured.map(pair => pair.label())),
    section(
      if choices.keeping is :nothing {
        "Differences, none protected"
      } else {
        "Differences, kept from {choices.keeping.label}"
      },
      [summarize_differences(rows), unchecked_limit]
        + rows.map(it => difference_text(it, sheet, conversion, choices)),
    ),
    section(
      "Merges, within ΔE {tolerance}{exception}",
      list_groups(sheet, conversion).map(group_text),
    ),
  ]
  sections.filter(text => not text.is_empty()).join("\n")
}

fn section(title: Str, entries: [Text]) -> Text {
  if entries.is_empty() { return "" }
  "{title}\n{"=".repeat(title.char_count())}\n\n{entries.join("\n\n")}\n"
}

fn outcome_text(outcome: Outcome, conversion: Conversion) -> Text {
  pair = outcome.pair
  var lines: List<Text> = [
    "{outcome.verdict.label}: {ratio_text(outcome.before)} before, {ratio_text(outcome.after)} after",
    pair_names(pair, conversion),
  ]
  if not pair.declared_in.is_empty() { lines.push("Declared in {pair.declared_in.join(", ")}") }
  if not pair.inherited_in.is_empty() { lines.push("Likely in {pair.inherited_in.join(", ")}") }
  lines.join("\n  ")
}

fn difference_text(
  row: DifferenceRow,
  sheet: Sheet,
  conversion: Conversion,
  choices: Choices,
) -> Text {
  var lines: List<Text> = [
    "{row.verdict()}: ΔE {gap_text(row.before)} before, {gap_text(row.after)} after",
  ]
  lines.append(row.place_lines(sheet))
  lines.push(ink_story(row.smallest.first.ink, conversion))
  lines.push(ink_story(row.smallest.second.ink, conversion))
  if row.warning(conversion, choices.vision) is some(warning) { lines.push(warning) }
  lines.join("\n  ")
}

fn group_text(group: Group) -> Text {
  var lines: List<Text> = [
    "--{group.name}: {group.color}, {describe(group.color)}",
    group.summary(),
  ]
  if group.meaning is some(meaning) { lines.push("Locked as {meaning}.") }
  lines.append(group.joins.map(note => note.text))
  lines.extend(group.held_apart)
  lines.append(group.members.filter(member => member.color != group.color).map(member_text))
  lines.join("\n  ")
}

fn member_text(member: Member) -> Text {
  warning = if member.shift is some(shift) { " HUE: {shift.sentence()}" } else { "" }
  "Replaces {member.color}, {describe(member.color)}. {member.change()}{warning}"
}
