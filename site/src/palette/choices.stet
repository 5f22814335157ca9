// All that the designer decides. It's recorded by color, so it outlasts edits to the stylesheet.
import colors { Color }
import json { Json }
import ../color/contrast { Level }
import ../color/vision { Vision }
import ../css/differences/differences { Values }
import ./given_names { GivenNames }
import ./joins { Join }
import ./meanings { Meanings, usual_meanings }
import ./names { Name }

pub const max_tolerance = 15.0

pub type Tolerance = F64 where 0.0 <= it <= max_tolerance

// The differences to keep are those that reach this gap.
pub table Keeping | gap: F64? | label: Str {
  nothing         | none      | "None"
  one             | 1.0       | "ΔE 1"
  two             | 2.0       | "ΔE 2"
  three           | 3.0       | "ΔE 3"
}

pub data Choices {
  tolerance: Tolerance = 4.0,
  level: Level = :normal,
  keeping: Keeping = :one,
  vision: Vision = :deutan,
  keeps_hues: Bool = false,
  own_meanings: List<Name> = [],
  // These take the place of the guesses, and none says that a color means nothing.
  meanings: Map<Color, Name?> = Map(),
  separate: Set<Color> = Set(),
  // The colors that are marked exact.
  pinned: Set<Color> = Set(),
  // The two values of each difference that may be lost.
  let_go: Set<Values> = Set(),
  // A name goes with its color, into whichever group that's in.
  names: GivenNames = GivenNames(),
  // These are in the order that they were made.
  joins: List<Join> = [],
}

pub Choices is Json

pub fn Choices.set_let_go(edit self, values: Values, is_let_go: Bool) {
  claim @let_go.has(values) == is_let_go
  claim every other: Values {
    other == values or @let_go.has(other) == (old @let_go).has(other)
  }

  if is_let_go { @let_go.add(values) } else { @let_go.swap_remove(values) }
}

// A join that's made again counts as the latest.
pub fn Choices.add_join(edit self, join: Join) {
  claim @joins == (old @joins).filter(other => other != join) + [join]

  @take_back(join)
  @joins.push(join)
}

pub fn Choices.take_back(edit self, join: Join) {
  claim identical(self, Choices { ..old self, joins: (old @joins).filter(other => other != join) })

  @joins.retain(other => other != join)
}

pub fn Choices.all_meanings(self) -> List<Text> {
  (usual_meanings + @own_meanings).map(it => Text(it))
}

pub fn Choices.meanings_over(self, take guesses: Map<Color, Meanings>) -> Map<Color, Meanings> {
  claim every color, chosen in @meanings {
    if chosen is some(meaning) {
      result.get(color) is some(all) and all.keys() == [meaning]
    } else {
      not result.has(color)
    }
  }

  claim every color, guess in guesses { @meanings.has(color) or result.get(color) == guess }

  for color, chosen in @meanings {
    if chosen is some(meaning) {
      guesses[color] = Set.of([meaning])
    } else {
      guesses.swap_remove(color)
    }
  }

  guesses
}

// `before` and `now` are a meaning's list of colors. Giving a color this one takes away any others.
pub fn Choices.reassign(edit self, meaning: Str, before: Set<Color>, now: Set<Color>) {
  claim every color in now {
    before.has(color) or @meanings.get(color) == some(Name.of(meaning))
  }

  claim every color in before { now.has(color) or @meanings.get(color) is some(none) }

  // Every other color keeps what was chosen for it, or is still left to be guessed.
  claim every color: Color {
    before.has(color) != now.has(color) or @meanings.get(color) == (old @meanings).get(color)
  }

  for color in before {
    if not now.has(color) { @meanings[color] = none }
  }

  for color in now {
    if not before.has(color) { @meanings[color] = Name.of(meaning) }
  }
}

pub fn Choices.remove_meaning(edit self, meaning: Str) {
  @own_meanings.retain(own => own != meaning)
  @meanings.retain((_, chosen) => chosen != meaning)
}
