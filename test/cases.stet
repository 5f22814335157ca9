// Converts a family's stylesheets, and sums up what Chromium made of them.
import /site/src/css/sheet { Sheet }
import /site/src/palette/choices { Choices }
import /site/src/palette/conversion { Conversion, convert }
import ./browser { Trial }
import ./drawn { Family }
import ./tally { all_pass, are_enough }

const sheets_per_family = 500

pub data Case { sheet: Sheet, conversion: Conversion, trial: Trial }

// The shortest come first, so that theirs are the faults that get printed. Each has this `ending`.
pub fn draw_cases(family: Family, choices: Choices, ending: Str = "") -> List<Case> {
  sources = List.filled_by(sheets_per_family, seed => family.draw(seed) + ending)
  sources.sorted_by(it => it.size).map(source => {
    sheet = Sheet(source)
    conversion = convert(sheet, choices, Map())
    Case { trial: Trial { before: source, after: conversion.css }, sheet, conversion }
  })
}

// `faults_at` gives those of the case at a position. In `changed` of the cases, the merges changed
// something that the script looks at.
pub fn family_passes(
  family: Family,
  cases: [Case],
  changed: Int,
  faults_at: fn(Int) -> List<Text>,
) -> Bool {
  faults = List.filled_by(cases.size, i => {
    found = faults_at(i)
    if found.is_empty() { none } else { some("{cases[i].trial.before}\n{found.join("\n")}") }
  })

  has_no_fault = all_pass("stylesheets ({family.name})", faults)
  are_enough("in which the merges mattered", changed, cases.size / 10) and has_no_fault
}
