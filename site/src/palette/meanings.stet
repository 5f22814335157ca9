// Guesses what colors mean from the selectors and variables that use them.
import colors { Color }
import ../color/words { hue_of }
import ../css/sheet { Sheet, Use }
import ../css/tokens { tokenize }
import ./names { Name }

pub const usual_meanings: List<Text> = ["error", "success", "warning", "info"]

table meaning_of(word: Str) -> Str? {
  "error" or "danger" or "invalid" or "failed" or "critical" or "negative" => "error"
  "success" or "valid" or "ok" or "passed" or "positive" => "success"
  "warning" or "warn" or "caution" => "warning"
  "info"                           => "info"
  else                             => none
}

const not_letters = ascii_set_where(c => c is not 'a'..='z')

fn meanings_in(use: Use) -> List<Text> {
  words = "{without_negations(use.selector)} {use.property}".lower_ascii()
  words.split_in(not_letters).filter_map(word => meaning_of(word).map(found => Text(found)))
}

fn without_negations(selector: Str) -> Text {
  var text = "", depth = 0
  for token in tokenize(selector) {
    if depth > 0 or token.text.equals_no_case_ascii("not(") {
      depth += token.nesting()
    } else {
      text.add("{token.text} ")
    }
  }

  text
}

// There's no guess for a plain gray, or for a color that serves two meanings, such as the text on
// both kinds of badge.
pub fn guess_meanings(sheet: Sheet) -> Map<Color, Name> {
  var guesses = Map<Color, Name>()
  for color, uses in sheet.uses {
    if hue_of(color) is none { continue }
    found = uses.flat_map(meanings_in)
    if found.first() is some(first) and found.all(other => other == first) {
      guesses[color] = first
    }
  }

  guesses
}
