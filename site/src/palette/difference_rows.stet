// What the merges did to each difference. The list is measured afresh, and not taken on trust.
import ../color/distance { reaches }
import ../color/vision { Vision }
import ../color/words { describe }
import ../css/differences/differences { Difference, Kind, Values, gap_text, least_gap }
import ../css/painting/shades { Ink }
import ../css/sheet { Sheet }
import ./choices { Choices }
import ./conversion { Conversion }
import ./merges { gap_after, shade_after }
import ./outcomes { ink_name }

// One row of the list. Two values can make several differences, as when one is see-through and is
// on several backgrounds. The figures are then those of the one that ends smallest.
pub data DifferenceRow {
  key values: Values,
  all: List<Difference>,
  smallest: Difference,
  before: F64,
  after: F64,
  is_let_go: Bool,
}

pub fn DifferenceRow.is_lost(self) -> Bool { @after < least_gap }

// The smallest come first, and so the lost ones do.
pub fn list_differences(
  sheet: Sheet,
  conversion: Conversion,
  choices: Choices,
) -> List<DifferenceRow> {
  var rows = Map<Values, DifferenceRow>()
  for difference, found in sheet.differences {
    (values, after) = (difference.values(), gap_after(difference, conversion.merges.targets))
    edit row = rows.get_or_insert(values, DifferenceRow {
      values,
      all: [],
      smallest: difference,
      before: found.gap,
      after,
      is_let_go: choices.let_go.has(values),
    })

    row.all.push(difference)
    if after < row.after {
      (row.smallest, row.before, row.after) = (difference, found.gap, after)
    }
  }

  var list = rows.values()
  list.sort_with((a, b) => a.after < b.after)
  list
}

// This is much quicker than listing them all, and passes over those that `convert` is proved to
// keep.
pub fn count_lost(sheet: Sheet, conversion: Conversion, choices: Choices) -> Int {
  targets = conversion.merges.targets
  var lost = Set<Values>()
  for it, found in sheet.differences {
    is_protected = choices.keeping.gap is some(minimum)
      and found.gap >= minimum
      and not choices.let_go.has(it.values())
    if is_protected { continue }
    if not reaches(shade_after(it.first, targets), shade_after(it.second, targets), least_gap) {
      lost.put(it.values())
    }
  }

  lost.size
}

pub fn summarize_differences(rows: [DifferenceRow]) -> Text {
  if rows.is_empty() { return "No differences were found." }
  lost = rows.count(row => row.is_lost())
  "Of {rows.size.with_noun("difference", "differences")}, {lost.with_commas()} {if lost == 1 { "is" } else { "are" }} lost."
}

// Each kind of difference that the two values make, and where they make it.
pub fn DifferenceRow.places(self, sheet: Sheet) -> List<(Kind, List<Text>)> {
  places = @all.flat_map(difference => sheet.differences[difference].places)
  Kind.all
    .map(
      kind => (kind, Set.of(places.filter(it => it.kind == kind).map(it => it.label())).into_list())
    )
    .filter(((_, labels)) => not labels.is_empty())
}

pub fn DifferenceRow.place_lines(self, sheet: Sheet) -> List<Text> {
  @places(sheet).map(((kind, labels)) => "{kind.label}: {labels.join(", ")}")
}

pub fn DifferenceRow.verdict(self) -> Str { verdict(@is_lost(), @is_let_go) }

table verdict(is_lost: Bool, is_let_go: Bool) -> Str {
  true  | false => "Lost"
  true  | true  => "Lost, let go"
  false | true  => "Kept, let go"
  false | false => "Kept"
}

// It's none if the difference is lost to everyone, or is ΔE 1 or more for this vision.
pub fn DifferenceRow.warning(self, conversion: Conversion, vision: Vision) -> Text? {
  if @is_lost() { return none }
  targets = conversion.merges.targets
  var seen = least_gap
  for it in @all {
    seen = min(seen, vision.gap(shade_after(it.first, targets), shade_after(it.second, targets)))
  }

  if seen >= least_gap { return none }
  "You may not see it. With {vision.term}, it's about ΔE {gap_text(seen)}."
}

// As in "white #ffffff becomes --paper".
pub fn ink_story(ink: Ink, conversion: Conversion) -> Text {
  "{describe(ink.color)} {ink.color} {fate(ink, conversion)}"
}

pub fn fate(ink: Ink, conversion: Conversion) -> Text {
  if ink.is_fixed { "stays as it is" } else { "becomes {ink_name(ink, conversion)}" }
}
