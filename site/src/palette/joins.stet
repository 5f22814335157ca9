// The merges that the designer makes by hand. Merges checks each one, as it does any other.
import colors { Color }
import json { Json }
import ./merges { Merges, Obstacle }

// The group that has the first value joins the one that has the second.
pub data Join { from: Color, into: Color }
pub Join is Json

pub type Effect = made(color_count: Int) | value_missing | one_group | refused(Obstacle)

// What came of a join, when its turn came.
pub data Attempt { key join: Join, effect: Effect }

pub fn make_joins(edit merges: Merges, joins: [Join]) -> List<Attempt> {
  merges.lift_tolerance()
  var attempts = List<Attempt>()
  for join in joins {
    attempts.push(Attempt { join, effect: make(edit merges, join) })
  }

  attempts
}

fn make(edit merges: Merges, join: Join) -> Effect {
  from = merges.targets.get(join.from) else return :value_missing
  into = merges.targets.get(join.into) else return :value_missing
  if from == into { return :one_group }

  color_count = merges.members(from).size
  if merges.merge(from, into) { return :made(color_count) }
  :refused(merges.obstacle(from, into) else panic("only an obstacle keeps two groups apart"))
}
