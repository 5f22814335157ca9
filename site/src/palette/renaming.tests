import colors { Color }
import json
import ../helpers { color }
import ./choices { Choices }
import ./fixtures { converted_sheet, groups_of }
import ./names { Name, suggest_name }

// These are too far apart to merge.
table Gray | level: u8 {
  dark     | 30
  middling | 130
  light    | 230
}

fn Gray.color(self) -> Color { colors.rgb(@level, @level, @level) }

type Word = ink | paper

// A name that's none is cleared.
type Step = open(List<Gray>) | name(Gray, Word?) | reload

// `given` has each color's own name, from the first that was given to the last.
fn shown_name(gray: Gray, open: [Gray], given: [(Gray, Word)]) -> Text {
  suggested = suggest_name(gray.color(), none)
  (_, word) = given.first_where(it => it.0 == gray) else return suggested
  last = given.last_where(it => it.1 == word and open.has(it.0))
  if last == (gray, word) { word.name } else { suggested }
}

test "names follow a plain model, from one stylesheet to the next" (steps: List<Step>) {
  var choices = Choices {}, open: List<Gray> = [:dark], given = List<(Gray, Word)>()
  for step in steps {
    if step is :open(grays) { open = copy grays }
    sheet = Sheet(open.map(it => "a \{ fill: {it.color()} }").join("\n"))

    if step is :reload { choices = json.decode<Choices>(json.encode(choices)) }
    if step is :name(gray, word) and open.has(gray) {
      groups = groups_of(sheet, choices)
      own = groups.first_where(it => it.color == gray.color()) else panic("each has a group")
      typed = word?.name else ""
      is_taken = open.any(it => it != gray and shown_name(it, open, given) == typed)
      expect (rename(edit choices.names, own, typed, groups, sheet) is not none) == is_taken
      if not is_taken {
        given.retain(it => it.0 != gray)
        if word is some(new) { given.push((gray, new)) }
      }
    }

    names = converted_sheet(sheet, choices).names
    for it in open { expect names[it.color()] == shown_name(it, open, given) }
  }
}

fn after_naming(names: [(Color, Name)]) -> Choices {
  var choices = Choices {}
  for (named, name) in names { choices.names.give(named, name) }
  choices
}

test "a name is taken from a color of this stylesheet that holds it unseen" {
  sheet = Sheet(`a { fill: #333; stroke: #333; color: #343434; caret-color: #eee }`)
  (leader, hidden, other) = (color("#333"), color("#343434"), color("#eee"))
  var choices = after_naming([(leader, Name("coal")), (hidden, Name("ink"))])
  groups = groups_of(sheet, choices)
  expect rename(edit choices.names, groups[0], "ink", groups, sheet) is none
  expect choices.names.by_color().into_list() == [(leader, "coal"), (other, "ink")]
}

test "a group whose name went to a later one has its suggestion, whichever of its colors was named" {
  sheet = Sheet(`a { fill: #333; stroke: #333; color: #343434; caret-color: #eee }`)
  given = [("#343434", "ink"), ("#eee", "ink")].map(it => (color(it.0), Name(it.1)))
  names =
    [given, given.reversed()].map(it => converted_sheet(sheet, after_naming(it)).names.values())
  expect names == [["gray-800", "gray-800", "ink"], ["ink", "ink", "gray-50"]]
}
