// The palette as it's shown: each name with the colors that it replaces, and what happens to them.
import colors { Color }
import ../color/change { HueShift, describe_change, hue_shift, visibility }
import ../color/contrast { ratio_text }
import ../color/distance { distance }
import ../color/words { describe }
import ../css/differences/differences { gap_text }
import ../css/sheet { Sheet }
import ./block { in_palette_order }
import ./conversion { Conversion }
import ./grouping { Refusal }
import ./joins { Attempt, Join }
import ./meanings { meanings_text }
import ./merges { Obstacle }

pub data Member { key color: Color, target: Color, uses: Int, distance: F64, shift: HueShift? }

// What came of a join, in words.
pub data JoinNote { key join: Join, text: Text, is_refused: Bool = false }

// `held_apart` says why the group didn't join another that's within the tolerance.
pub data Group {
  key color: Color,
  name: Text,
  members: List<Member>,
  meaning: Text?,
  held_apart: List<Text>,
  // The joins whose first value is in this group, and the members that joins brought here.
  joins: List<JoinNote>,
  newcomers: List<Color>,
}

pub fn list_groups(sheet: Sheet, conversion: Conversion) -> List<Group> {
  // The page's hue warnings are these shifts, so a color that keeps its hue is shown with none.
  claim every group in result {
    every member in group.members {
      if conversion.merges.limits.keeps_hue_of(member.color) { member.shift is none }
    }
  }

  in_palette_order(conversion.variables.keys()).map(color => {
    originals = conversion.merges.members(color)
    var members = originals.map(original => Member(original, color, sheet.use_count(original)))
    members.sort_with((a, b) => a.distance < b.distance)
    meanings = conversion.merges.limits.locks.meanings
    Group {
      color,
      name: conversion.variables[color],
      members,
      meaning: originals.first_where(it => meanings.has(it)).map(it => meanings_text(meanings[it])),
      held_apart: (conversion.refusals.get(color) else [])
        .filter(it => conversion.merges.leads(it.into))
        .map(it => why_apart(it, sheet, conversion)),
      joins: conversion.attempts
        .filter(it => conversion.merges.targets.get(it.join.from) == color)
        .filter_map(it => join_note(it, sheet, conversion)),
      newcomers: originals.filter(it => conversion.unjoined[it] != color),
    }
  })
}

pub fn Member.new(color: Color, target: Color, uses: Int) -> Member {
  Member { color, target, uses, distance: distance(color, target), shift: hue_shift(color, target) }
}

pub fn Member.change(self) -> Text {
  if @color == @target { return "Its value stays." }
  "ΔE {@distance.to_fixed(1)}: {describe_change(@color, @target)}."
}

pub fn Group.shifted(self) -> List<Member> { @members.filter(member => member.shift is not none) }

pub fn Group.summary(self) -> Text {
  places = @members.sum(member => member.uses).with_noun("place", "places")
  if @members.size == 1 { return "1 color in {places}, unchanged." }
  largest = @members[@members.size - 1].distance
  "{@members.size} colors in {places}. The largest change is ΔE {largest.to_fixed(1)}, {visibility(largest)}."
}

fn join_note(attempt: Attempt, sheet: Sheet, conversion: Conversion) -> JoinNote? {
  join = attempt.join
  (from, into) = ("The {describe(join.from)} {join.from}", join.into)
  match attempt.effect {
    :value_missing => none
    :made(1) => JoinNote { join, text: "{from} was joined by hand to {into}." }
    :made(color_count) => {
      others = (color_count - 1).with_noun("other color", "other colors")
      JoinNote { join, text: "{from} was joined by hand to {into}, with {others}." }
    }
    // A later join may have brought the two together after all.
    :refused(obstacle) if conversion.names[join.from] != conversion.names[into] => JoinNote {
      join,
      text: "{from} can't join {into} in --{conversion.names[into]} now: {reason(obstacle, sheet)}.",
      is_refused: true,
    }
    :refused(_) | :one_group => JoinNote {
      join,
      text: "{from} is in one group with {into} anyway, so joining them does nothing now.",
    }
  }
}

fn why_apart(refusal: Refusal, sheet: Sheet, conversion: Conversion) -> Text {
  "Not merged into --{conversion.variables[refusal.into]}: {reason(refusal.obstacle, sheet)}."
}

pub fn reason(obstacle: Obstacle, sheet: Sheet) -> Text {
  match obstacle {
    :too_far(color) => "{color} would move further than the tolerance"
    :opacity => "only one of them is see-through"
    :hue(color) => "{color} would change its hue"
    :locked(a, b) => "{a} and {b} are locked apart"
    :contrast(pair, ratio) => "the contrast of {pair.places()[0]} would fall to {ratio_text(ratio)}"
    :difference(difference, gap) => {
      place = sheet.differences[difference].places[0]
      "the {place.kind.name} difference of {place.label()} would fall from ΔE {gap_text(difference.gap())} to {gap_text(gap)}"
    }
    :pinned(color, :origin) => "another color is made from {color}"
    :pinned(_, :unmeasured(place)) => "the contrast of {place} can't be measured"
    :pinned(color, :marked_exact) => "{color} keeps its exact value"
  }
}
