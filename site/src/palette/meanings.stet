// Guesses what colors mean from the selectors and variables that use them.
import colors { Color }
import ../color/words { hue_of }
import ../css/sheet { Sheet, Use }
import ../css/tokens { joined, split_at_commas, tokenize }
import ./names { Name }

// All that one color means. The designer gives it one meaning, but its selectors may give it more.
pub type Meanings = Set<Name>

// As in "error and warning".
pub fn meanings_text(meanings: Meanings) -> Text { meanings.map(it => Text(it)).join(" and ") }

// It's none if the color has several meanings.
pub fn only_meaning(color: Color, meanings: Map<Color, Meanings>) -> Name? {
  all = try meanings.get(color)
  if all.size == 1 { all.key_at(0) } else { none }
}

pub const usual_meanings: List<Name> = ["error", "success", "warning", "info"]

table meaning_of(word: Str) -> Str? {
  "error" or "danger" or "invalid" or "failed" or "critical" or "negative" => "error"
  "success" or "valid" or "ok" or "passed" or "positive" => "success"
  "warning" or "warn" or "caution" => "warning"
  "info"                           => "info"
  else                             => none
}

const not_letters = ascii_set_where(c => c is not 'a'..='z')

fn meanings_in(text: Str) -> List<Text> {
  words = without_negations(text).lower_ascii()
  words.split_in(not_letters).filter_map(word => meaning_of(word).map(found => Text(found)))
}

fn without_negations(selector: Str) -> Text {
  var text = "", depth = 0
  for token in tokenize(selector) {
    if depth > 0 or token.text.equals_no_case_ascii("not(") {
      depth += token.nesting()
    } else {
      text.add("{token.text} ")
    }
  }

  text
}

// There's no guess for a plain gray.
pub fn guess_meanings(sheet: Sheet) -> Map<Color, Meanings> {
  var guesses = Map<Color, Meanings>()
  for color, uses in sheet.uses {
    if hue_of(color) is none { continue }
    found = uses.flat_map(use => meanings_in(use.selector) + meanings_in(use.property))
    if not found.is_empty() {
      guesses[color] = Set.of(usual_meanings.filter(it => found.has(it)))
    }
  }

  guesses
}

// The selectors and variables that suggest a meaning.
pub fn sources_of(meaning: Str, uses: [Use]) -> List<Text> {
  all = uses.flat_map(use => split_at_commas(tokenize(use.selector)).map(joined) + [use.property])
  Set.of(all).keys().filter(it => meanings_in(it).has(meaning))
}
