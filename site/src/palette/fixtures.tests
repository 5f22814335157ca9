// Helpers for the tests that convert a stylesheet without opening the page.
import colors { Color }
import ../css/sheet { Sheet }
import ./choices { Choices }
import ./conversion { Conversion, convert }
import ./groups { Group, list_groups }
import ./meanings { guess_meanings }

// The meanings are guessed, as they are on the page.
pub fn converted_sheet(sheet: Sheet, choices: Choices = Choices {}) -> Conversion {
  convert(sheet, choices, choices.meanings_over(guess_meanings(sheet)))
}

pub fn converted(source: Str, choices: Choices = Choices {}) -> Conversion {
  converted_sheet(Sheet(source), choices)
}

// The name of each color, in the order of the source.
pub fn names_in(source: Str, choices: Choices = Choices {}) -> List<Text> {
  converted(source, choices).names.values()
}

pub fn groups_of(sheet: Sheet, choices: Choices = Choices {}) -> List<Group> {
  list_groups(sheet, converted_sheet(sheet, choices))
}

pub fn gray(level: u8) -> Color { colors.rgb(level, level, level) }
