// The one place where colors are merged. Any merge may be proposed, and it's made only if it keeps
// every rule.
import colors { Color }
import ../color/change { hue_shift }
import ../color/contrast { Level, contrast }
import ../color/distance { distance, gap_between, is_opaque, painted_on, reaches }
import ../css/differences/differences { Difference }
import ../css/painting/shades { Ink, Shade, stacked }
import ../css/pairs/pairs { Pair }
import ./meanings { Meanings }

// Colors that have meanings are locked apart unless they have just the same ones. A color that's
// `separate` is apart from all.
pub data Locks { meanings: Map<Color, Meanings> = Map(), separate: Set<Color> = Set() }

pub fn Locks.are_apart(self, a: Color, b: Color) -> Bool {
  if a == b { return false }
  if @separate.has(a) or @separate.has(b) { return true }
  @meanings.get(a) is some(first) and @meanings.get(b) is some(second) and first != second
}

// Why a color can't move.
pub type Pin = origin | unmeasured(place: Text) | marked_exact

pub data Limits {
  tolerance: F64,
  // The highest level of contrast to protect.
  level: Level,
  pairs: List<Pair> = [],
  minimum_gap: F64 = 0.0,
  differences: List<Difference> = [],
  locks: Locks = Locks {},
  // These don't move, though others may join them.
  pins: Map<Color, Pin> = Map(),
  keeps_hues: Bool = false,
}

// A pale error background that turned plain white would no longer say anything.
pub fn Limits.keeps_hue_of(self, color: Color) -> Bool { @keeps_hues or @locks.meanings.has(color) }

pub type Obstacle =
  | too_far(Color)
  | pinned(Color, Pin)
  | opacity
  | hue(Color)
  | locked(Color, Color)
  | contrast(pair: Pair, ratio: F64)
  | difference(difference: Difference, gap: F64)

// `targets` says which color each one becomes. Those with the same target are a group.
pub type Merges {
  pub readonly limits: Limits,
  pub readonly targets: Map<Color, Color>,
  // The positions of the differences that each color has a part in.
  parts: Map<Color, List<Int>>,
}
  claim lists_all(@parts, @limits.differences)
  claim every difference in @limits.differences {
    keeps_gap(difference, @limits.minimum_gap, @targets)
  }
  claim every level: Level {
    if level.ratio <= @limits.level.ratio { keeps_contrast(@limits.pairs, level.ratio, @targets) }
  }
  // Even text that was too faint to pass never vanishes into its background.
  claim keeps_text_visible(@limits.pairs, @targets)
  // No two colors in a group are locked apart.
  claim every a, target_of_a in @targets {
    every b, target_of_b in @targets {
      target_of_a != target_of_b or not @limits.locks.are_apart(a, b)
    }
  }
  // A color that changes isn't pinned, and moves by no more than the tolerance.
  claim every color, target in @targets {
    target == color
      or (not @limits.pins.has(color) and distance(color, target) <= @limits.tolerance)
  }
  // A see-through color never merges with an opaque one.
  claim every color, target in @targets { is_opaque(color) == is_opaque(target) }
  // A color that has to keep its hue gets no hue warning.
  claim every color, target in @targets {
    if @limits.keeps_hue_of(color) { hue_shift(color, target) is none }
  }
  // A group takes the value of one of its own colors.
  claim every _, target in @targets { @targets.get(target) == target }

// Every pair that had enough contrast still has.
pub spec fn keeps_contrast(pairs: [Pair], minimum: F64, targets: Map<Color, Color>) -> Bool {
  every pair in pairs {
    if contrast(pair.text.color, pair.background.color()) >= minimum {
      contrast(after(pair.text, targets), shade_after(pair.background, targets)) >= minimum
    }
  }
}

// No text merges with its background in a declared pair, or in one that takes a color from a
// selector that it begins with.
pub spec fn keeps_text_visible(pairs: [Pair], targets: Map<Color, Color>) -> Bool {
  every pair in pairs {
    (pair.declared_in.is_empty() and not pair.is_nested)
      or pair.text.color == pair.background.ink.color
      or after(pair.text, targets) != after(pair.background.ink, targets)
  }
}

// A difference that reached the minimum still does.
pub spec fn keeps_gap(difference: Difference, minimum: F64, targets: Map<Color, Color>) -> Bool {
  if difference.gap() >= minimum { gap_after(difference, targets) >= minimum }
}

spec fn lists_all(parts: Map<Color, List<Int>>, differences: [Difference]) -> Bool {
  every at, difference in differences {
    lists(parts, difference.first, at) and lists(parts, difference.second, at)
  }
}

spec fn lists(parts: Map<Color, List<Int>>, shade: Shade, at: Int) -> Bool {
  (parts.get(shade.ink.color) is some(all) and all.has(at))
    and (every ink in shade.under { parts.get(ink.color) is some(others) and others.has(at) })
}

// The color that an ink paints in the rewritten stylesheet.
pub fn after(ink: Ink, targets: Map<Color, Color>) -> Color {
  if ink.is_fixed { ink.color } else { targets.get(ink.color) else ink.color }
}

// The color that a shade shows in the rewritten stylesheet.
pub fn shade_after(shade: Shade, targets: Map<Color, Color>) -> Color {
  stacked_after(shade.ink, shade.under, targets)
}

fn stacked_after(top: Ink, under: [Ink], targets: Map<Color, Color>) -> Color {
  claim if every ink: Ink { after(ink, targets) == ink.color } { result == stacked(top, under) }

  if under.is_empty() { return after(top, targets) }
  painted_on(after(top, targets), stacked_after(under[0], under[1..], targets))
}

pub fn gap_after(difference: Difference, targets: Map<Color, Color>) -> F64 {
  gap_between(shade_after(difference.first, targets), shade_after(difference.second, targets))
}

pub fn Merges.new(all: [Color], take limits: Limits) -> Merges {
  claim identical(result.limits, limits)
  claim every color in all { result.targets.has(color) }

  var targets = Map<Color, Color>()
  for color in all {
    invariant every each_color, target in targets { target == each_color }

    targets[color] = color
  }

  prove every ink: Ink { after(ink, targets) == ink.color }
  Merges { parts: parts_in(limits.differences), limits, targets }
}

fn parts_in(differences: [Difference]) -> Map<Color, List<Int>> {
  claim lists_all(result, differences)

  var parts = Map<Color, List<Int>>()
  for at, difference in differences {
    invariant lists_all(parts, differences[..at])

    add_part(edit parts, difference.first, at)
    add_part(edit parts, difference.second, at)
  }

  parts
}

fn add_part(edit parts: Map<Color, List<Int>>, shade: Shade, at: Int) {
  claim lists(parts, shade, at)
  claim every color, before in old parts {
    parts.get(color) is some(now) and (every it in before { now.has(it) })
  }

  parts.get_or_insert(shade.ink.color, []).push(at)
  for ink in shade.under { parts.get_or_insert(ink.color, []).push(at) }
}

// From here on a color may move any distance. Every other limit stays.
pub fn Merges.lift_tolerance(edit self) { @limits.tolerance = F64.infinity() }

pub fn Merges.leads(self, color: Color) -> Bool { @targets.get(color) == color }

pub fn Merges.members(self, leader: Color) -> List<Color> {
  claim every color, target in @targets { target != leader or result.has(color) }
  claim every color in result { @targets.get(color) == leader }

  var found = List<Color>()
  for color, target in @targets {
    if target == leader { found.push(color) }
  }

  found
}

// Gives the whole of one group the other's value, unless there's an obstacle.
pub fn Merges.merge(edit self, from: Color, into: Color) -> Bool {
  claim identical(@limits, old @limits)
  claim every color, _ in old @targets { @targets.has(color) }
  claim every color: Color {
    @targets.get(color)
      == if result and (old @targets).get(color) == from {
        some(into)
      } else {
        (old @targets).get(color)
      }
  }

  if from == into or not @leads(from) or not @leads(into) { return false }
  if @obstacle(from, into) is not none { return false }

  targets = redirected(@targets, from, into)
  prove every ink: Ink { after(ink, targets) == @moved(ink, from, into) }
  prove every a, target_of_a in @targets {
    every b, target_of_b in @targets {
      if target_of_a == from and target_of_b == into {
        not @limits.locks.are_apart(a, b) and not @limits.locks.are_apart(b, a)
      }
    }
  }

  @targets = targets
  true
}

fn redirected(take targets: Map<Color, Color>, from: Color, into: Color) -> Map<Color, Color> {
  claim every color: Color {
    result.get(color) == if targets.get(color) == from { some(into) } else { targets.get(color) }
  }

  for _, edit target in targets {
    if target == from { target = into }
  }

  targets
}

pub fn Merges.obstacle(self, from: Color, into: Color) -> Obstacle? {
  movers = @members(from)
  if @limits.locks.conflict(movers, @members(into)) is some(found) { return found }
  if @limits.objection(movers, into) is some(found) { return found }
  if @lost_difference(movers, from, into) is some(found) { return found }
  @lost_contrast(movers, from, into)
}

fn Locks.conflict(self, movers: [Color], hosts: [Color]) -> Obstacle? {
  claim if result is none {
    every a in movers {
      every b in hosts { not @are_apart(a, b) }
    }
  }

  for mover in movers {
    for host in hosts {
      if @are_apart(mover, host) { return :locked(mover, host) }
    }
  }

  none
}

fn Limits.objection(self, movers: [Color], into: Color) -> Obstacle? {
  claim if result is none {
    every mover in movers {
      not @pins.has(mover)
        and distance(mover, into) <= @tolerance
        and is_opaque(mover) == is_opaque(into)
        and (not @keeps_hue_of(mover) or hue_shift(mover, into) is none)
    }
  }

  for mover in movers {
    if @pins.get(mover) is some(pin) { return :pinned(mover, pin) }
    if not (distance(mover, into) <= @tolerance) { return :too_far(mover) }
    if is_opaque(mover) != is_opaque(into) { return :opacity }
    if @keeps_hue_of(mover) and hue_shift(mover, into) is not none { return :hue(mover) }
  }

  none
}

spec fn Merges.would_keep(self, difference: Difference, from: Color, into: Color) -> Bool {
  first = @moved_shade(difference.first, from, into)
  second = @moved_shade(difference.second, from, into)
  if difference.gap() >= @limits.minimum_gap { gap_between(first, second) >= @limits.minimum_gap }
}

spec fn Merges.would_keep_all(self, positions: [Int], from: Color, into: Color) -> Bool {
  every at in positions { @would_keep(@limits.differences[at], from, into) }
}

fn Merges.lost_difference(self, movers: [Color], from: Color, into: Color) -> Obstacle? {
  proved require every color, target in @targets { target != from or movers.has(color) }
  claim if result is none {
    every difference in @limits.differences { @would_keep(difference, from, into) }
  }

  for done, mover in movers {
    invariant every color in movers[..done] {
      @would_keep_all(@parts.get(color) else [], from, into)
    }

    positions = @parts.get(mover) else continue
    for count, at in positions {
      invariant @would_keep_all(positions[..count], from, into)

      difference = @limits.differences[at]
      first = @moved_shade(difference.first, from, into)
      second = @moved_shade(difference.second, from, into)
      if not reaches(first, second, @limits.minimum_gap)
          and difference.gap() >= @limits.minimum_gap {
        return :difference(difference, gap_between(first, second))
      }
    }
  }

  none
}

fn Merges.lost_contrast(self, movers: [Color], from: Color, into: Color) -> Obstacle? {
  proved require every color, target in @targets { target != from or movers.has(color) }
  claim if result is none {
    every pair in @limits.pairs {
      @limits.level.allows(
        contrast(pair.text.color, pair.background.color()),
        contrast(@moved(pair.text, from, into), @moved_shade(pair.background, from, into)),
      )
    }
  }

  claim if result is none {
    every pair in @limits.pairs {
      not pair.must_stay_visible()
        or pair.text.color == pair.background.ink.color
        or @moved(pair.text, from, into) != @moved(pair.background.ink, from, into)
    }
  }

  for pair in @limits.pairs {
    // This is the hot path. Few colors move at once, so searching them beats looking up a target.
    if not movers.has(pair.text.color) and not shows_any(pair.background, movers) { continue }

    (text, background) = (@moved(pair.text, from, into), @moved(pair.background.ink, from, into))
    ratio = contrast(text, @moved_shade(pair.background, from, into))
    vanishes = text == background and pair.text.color != pair.background.ink.color
    if vanishes and pair.must_stay_visible() { return :contrast(pair, ratio) }

    before = contrast(pair.text.color, pair.background.color())
    if not @limits.level.allows(before, ratio) { return :contrast(pair, ratio) }
  }

  none
}

fn shows_any(shade: Shade, movers: [Color]) -> Bool {
  movers.has(shade.ink.color) or shade.under.any(ink => movers.has(ink.color))
}

spec fn Merges.moves(self, ink: Ink, from: Color) -> Bool {
  not ink.is_fixed and @targets.get(ink.color) == from
}

// The color that an ink would paint after a merge. The claims check the `moved` functions against
// the `after` ones, so neither family may be written in terms of the other.
fn Merges.moved(self, ink: Ink, from: Color, into: Color) -> Color {
  claim result == if @moves(ink, from) { into } else { after(ink, @targets) }

  if ink.is_fixed { return ink.color }
  target = @targets.get(ink.color) else return ink.color
  if target == from { into } else { target }
}

fn Merges.moved_shade(self, shade: Shade, from: Color, into: Color) -> Color {
  @moved_stack(shade.ink, shade.under, from, into)
}

fn Merges.moved_stack(self, top: Ink, under: [Ink], from: Color, into: Color) -> Color {
  claim every targets: Map<Color, Color> {
    if every ink: Ink { after(ink, targets) == @moved(ink, from, into) } {
      result == stacked_after(top, under, targets)
    }
  }

  claim if not @moves(top, from) and not under.any(ink => @moves(ink, from)) {
    result == stacked_after(top, under, @targets)
  }

  if under.is_empty() { return @moved(top, from, into) }
  painted_on(@moved(top, from, into), @moved_stack(under[0], under[1..], from, into))
}
