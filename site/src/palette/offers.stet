// What would come of joining a group to the one whose name was typed for it.
import ../color/change { describe_change, visibility }
import ../color/words { describe }
import ../css/sheet { Sheet }
import ./conversion { Conversion }
import ./groups { Group, Member, reason }
import ./joins { Join }
import ./names { read_name }

// `changes` has each of the group's colors, from the largest change down. If there's a `refusal`,
// the join can't be made.
pub data Offer { join: Join, name: Text, changes: List<Member>, refusal: Text? }

// It's none unless another group has that name.
pub fn find_offer(group: Group, typed: Str, sheet: Sheet, conversion: Conversion) -> Offer? {
  name = try read_name(typed)
  into = try conversion.variables.keys().first_where(it => conversion.variables[it] == name)
  if into == group.color { return none }

  var changes = group.members.map(member => Member(member.color, into, member.uses))
  changes.sort_with((a, b) => a.distance > b.distance)
  Offer {
    join: Join { from: group.color, into },
    name,
    changes,
    refusal: conversion.merges.obstacle(group.color, into).map(it => reason(it, sheet)),
  }
}

pub fn Offer.summary(self) -> Text {
  largest = @changes[0]
  (from, into) = (largest.color, largest.target)
  size = "ΔE {largest.distance.to_fixed(1)}, {visibility(largest.distance)}"
  "The largest change would be {size}. The {describe(from)} {from} becomes {describe(into)}: {describe_change(from, into)}."
}

// This is for the color that moves furthest, of those that would get a hue warning.
pub fn Offer.warning(self) -> Text? {
  @changes.filter_map(it => it.shift.map(shift => "{it.color}: {shift.sentence()}")).first()
}
