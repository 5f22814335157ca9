// Chooses which merges to propose. Nothing here can break a rule, since Merges checks each one.
import colors { Color }
import ../color/change { hue_shift }
import ../color/distance { Look, is_opaque }
import ./merges { Limits, Merges, Obstacle }

// Two groups that are within the tolerance, and why they weren't merged.
pub data Refusal { from: Color, into: Color, obstacle: Obstacle }

pub data Grouping { merges: Merges, refusals: Map<Color, List<Refusal>> }

pub data Counted { color: Color, uses: Int }

pub fn group(counted: [Counted], take limits: Limits) -> Grouping {
  claim identical(result.merges.limits, limits)
  claim every it in counted { result.merges.targets.has(it.color) }

  proposals = propose(counted, limits)
  var merges = Merges(counted.map(it => it.color), limits)
  loop {
    // One merge can make room for another, so this goes on until there are none.
    var has_merged = false
    for (from, into) in proposals { has_merged = merges.merge(from, into) or has_merged }

    for (rare, common) in proposals {
      if should_reverse(merges, rare, common) {
        has_merged = merges.merge(common, rare) or has_merged
      }
    }

    if not has_merged { break }
  }

  Grouping { refusals: refusals(merges, proposals), merges }
}

// If a rare color can't move because it has just enough contrast, or would lose a difference, the
// common one comes to it.
fn should_reverse(merges: Merges, rare: Color, common: Color) -> Bool {
  merges.leads(rare)
    and merges.leads(common)
    and hue_shift(common, rare) is none
    and merges.obstacle(rare, common) is some(:contrast(_, _) | :difference(_, _))
}

type Neighbor { index: Int, distance: F64 }

// Each color is offered to the more important ones that are within the tolerance, nearest first.
fn propose(counted: [Counted], limits: Limits) -> List<(Color, Color)> {
  neighbors = find_neighbors(counted.map(it => it.color), limits.tolerance)

  // Of colors that are used equally, the one with the most neighbors is nearest their middle.
  by_importance = List
    .filled_by(counted.size, i => i)
    .sorted_by(i => (not limits.pins.has(counted[i].color), -counted[i].uses, -neighbors[i].size))

  var proposals = List<(Color, Color)>(), is_placed = List.filled(counted.size, false)
  for i in by_importance {
    for neighbor in neighbors[i] {
      if is_placed[neighbor.index] {
        proposals.push((counted[i].color, counted[neighbor.index].color))
      }
    }

    is_placed[i] = true
  }

  proposals
}

// A see-through color and an opaque one do different jobs, so that merge isn't worth proposing.
fn find_neighbors(all: [Color], tolerance: F64) -> List<List<Neighbor>> {
  looks = all.map(color => Look(color))
  var neighbors = List.filled(all.size, List<Neighbor>())
  for i in 0..all.size {
    for j in 0..i {
      if is_opaque(all[i]) != is_opaque(all[j]) { continue }
      if not looks[i].may_be_within(looks[j], tolerance) { continue }
      distance = looks[i].distance(looks[j])
      if distance > tolerance { continue }
      neighbors[i].push(Neighbor { index: j, distance })
      neighbors[j].push(Neighbor { index: i, distance })
    }
  }

  for edit list in neighbors { list.sort_with((a, b) => a.distance < b.distance) }
  neighbors
}

// For each group, the nearest one that it couldn't join, and the nearest that a difference kept it
// from.
fn refusals(merges: Merges, proposals: [(Color, Color)]) -> Map<Color, List<Refusal>> {
  var found = Map<Color, List<Refusal>>()
  for (from, into) in proposals {
    if not merges.leads(from) or not merges.leads(into) { continue }
    edit own = found.get_or_insert(from, [])
    if own.any(it => it.obstacle is :difference(_, _)) { continue }
    obstacle = merges.obstacle(from, into) else continue
    if own.is_empty() or obstacle is :difference(_, _) {
      own.push(Refusal { from, into, obstacle })
    }

    // The other group would have come to this one, but for a difference.
    if obstacle is :contrast(_, _)
        and should_reverse(merges, from, into)
        and merges.obstacle(into, from) is some(:difference(difference, gap)) {
      own.push(Refusal { from, into, obstacle: :difference(difference, gap) })
    }
  }

  found
}
