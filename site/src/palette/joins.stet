// The merges that the designer makes by hand. Merges checks each one, as it does any other.
import colors { Color }
import json { Json }
import ./merges { Limits, Merges, Obstacle }

// The group that has the first value joins the one that has the second.
pub data Join { from: Color, into: Color }
pub Join is Json

pub type Effect = made(color_count: Int) | value_missing | one_group | refused(Obstacle)

// What came of a join, when its turn came.
pub data Attempt { key join: Join, effect: Effect }

// `variables` has each group's value and name.
pub fn make_joins(
  edit merges: Merges,
  edit variables: Map<Color, Text>,
  joins: [Join],
) -> List<Attempt> {
  claim result.map(attempt => attempt.join) == joins
  claim every color: Color {
    merges.targets.get(color) == value_after(color, old merges.targets, result)
  }

  // No color is lost, and the page never says that a join was made if its values are apart.
  claim every color, _ in old merges.targets { merges.targets.has(color) }
  claim every attempt in result {
    if attempt.effect is :made(_) | :one_group {
      merges.targets.get(attempt.join.from) == merges.targets.get(attempt.join.into)
    }
  }

  // Each group that's left has the name that it had.
  claim every color: Color {
    variables.get(color) == if merges.leads(color) { (old variables).get(color) } else { none }
  }

  claim identical(merges.limits, Limits { ..old merges.limits, tolerance: F64.infinity() })

  merges.lift_tolerance()
  var attempts = List<Attempt>()
  for join in joins {
    attempts.push(Attempt { join, effect: make(edit merges, join) })
  }

  variables.retain((color, _) => merges.leads(color))
  attempts
}

// A join that's made gives the group that has its first value the value of the group that has its
// second. Every other color stays as it was.
pub spec fn value_after(color: Color, start: Map<Color, Color>, attempts: [Attempt]) -> Color? {
  last = attempts.last() else return start.get(color)
  earlier = attempts[..attempts.size - 1]
  own = value_after(color, start, earlier)
  if last.effect is :made(_) and own == value_after(last.join.from, start, earlier) {
    value_after(last.join.into, start, earlier)
  } else {
    own
  }
}

fn make(edit merges: Merges, join: Join) -> Effect {
  from = merges.targets.get(join.from) else return :value_missing
  into = merges.targets.get(join.into) else return :value_missing
  if from == into { return :one_group }

  color_count = merges.members(from).size
  if merges.merge(from, into) { return :made(color_count) }
  :refused(merges.obstacle(from, into) else panic("only an obstacle keeps two groups apart"))
}
