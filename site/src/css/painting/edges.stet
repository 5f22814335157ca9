// Which sides of a box a declaration colors.
import ../values { Term }

pub const border_colors = [
  "border-top-color", "border-right-color", "border-bottom-color", "border-left-color",
]

pub const edge_colors = border_colors[..] + ["outline-color"]

// Positions in `edge_colors`. Lines are taken to run from left to right.
table sides(shorthand: Str) -> List<Int> {
  "border"                               => [0, 1, 2, 3]
  "border-block"                         => [0, 2]
  "border-inline"                        => [3, 1]
  "border-top" or "border-block-start"   => [0]
  "border-right" or "border-inline-end"  => [1]
  "border-bottom" or "border-block-end"  => [2]
  "border-left" or "border-inline-start" => [3]
  "outline"                              => [4]
  else                                   => []
}

pub fn sets_edge(property: Str) -> Bool { not sides(property.trim_suffix("-color")).is_empty() }

// Each longhand that a declaration sets, with the terms that give its color.
pub fn edge_terms(property: Str, terms: [Term]) -> List<(Str, List<Term>)> {
  all = sides(property.trim_suffix("-color"))
  is_listed = property.ends_with("-color") and 1 <= terms.size <= all.size
  List.filled_by(all.size, at => {
    own: List<Term> = if is_listed {
      [terms[listed_for(at, terms.size)]]
    } else if terms.first_where(it => it is :color(_)) is some(color) {
      [color]
    } else {
      terms
    }

    (edge_colors[all[at]], own)
  })
}

// A side that's left out of a list takes the opposite side's color, or else the first.
fn listed_for(side: Int, count: Int) -> Int {
  if side < count { return side }
  if side == 3 and count > 1 { 1 } else { 0 }
}
