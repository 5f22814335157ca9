// Helpers for the tests that convert a stylesheet without opening the page.
import colors { Color }
import ../css/sheet { Sheet }
import ../helpers { color }
import ./choices { Choices, Keeping }
import ./conversion { Conversion, convert }
import ./groups { Group, list_groups }
import ./meanings { guess_meanings }

// The meanings are guessed, as they are on the page.
pub fn converted_sheet(sheet: Sheet, choices: Choices = Choices {}) -> Conversion {
  convert(sheet, choices, choices.meanings_over(guess_meanings(sheet)))
}

pub fn converted(source: Str, choices: Choices = Choices {}) -> Conversion {
  converted_sheet(Sheet(source), choices)
}

// The name of each color, in the order of the source.
pub fn names_in(source: Str, choices: Choices = Choices {}) -> List<Text> {
  converted(source, choices).names.values()
}

pub fn groups_of(sheet: Sheet, choices: Choices = Choices {}) -> List<Group> {
  list_groups(sheet, converted_sheet(sheet, choices))
}

pub fn gray(level: u8) -> Color { colors.rgb(level, level, level) }

// A difference that's kept could hide a hole in another rule, so those are tried with None too.
pub fn at_each_setting(source: Str) -> List<Conversion> {
  sheet = Sheet(source)
  Keeping.all.map(keeping => converted_sheet(sheet, Choices { keeping }))
}

pub fn between(text: Str, start: Str, end: Str) -> Str {
  (text.cut_text(start).1 else panic("the text has no such part")).cut_text(end).0
}

// Reads a variable's value out of the new stylesheet, as a browser would.
pub fn declared_value(css: Str, variable: Str) -> Color {
  color(between(css, "  {variable}: ", ";"))
}

// How far a drawn color is from some starting point. It's small, so that merges often matter.
pub type Offset = u8 where it <= 24
