// Finds each mix of conditions, such as "@media print", that could change what a selector paints.
//
// It starts with none of them holding. A declaration that would win but for its conditions leads to
// another situation, where those hold along with all that had been relied on up to then. That
// reaches every outcome, since the same declarations win when only their own conditions hold.

pub type Condition =
  | at_rule(Text)
  | dark
  // The browser doesn't drop the declaration at this position.
  | understood(position: Int)
  // Nor does it drop the rule that has this byte.
  | selectors_known(position: Int)
  // It knows every selector in this one's lists.
  | list_known(selector: Text)
  // The selectors that set variables are inside the body, and not on it or on the root.
  | inside_body

pub fn Condition.label(self) -> Text? {
  match self {
    :at_rule(heading) => heading
    :dark => "(dark)"
    :understood(_) | :selectors_known(_) | :list_known(_) | :inside_body => none
  }
}

fn Condition.sort_key(self) -> (Int, Text) {
  (
    if self is :understood(position) | :selectors_known(position) { position } else { 0 },
    if self is :list_known(selector) { selector } else { @label() else "" },
  )
}

pub type Situation {
  holding: List<Condition>,
  pub readonly relied_on: List<Condition> = [],
  // For each list of conditions that wasn't met, what to try so that it is.
  alternatives: Map<List<Condition>, List<Condition>> = Map(),
}

pub fn Situation.meets(edit self, conditions: List<Condition>) -> Bool {
  if conditions.is_empty() { return true }
  if @alternatives.has(conditions) { return false }

  together = @relied_on + conditions.filter(condition => not @relied_on.has(condition))
  is_met = conditions.all(condition => @holding.has(condition))
  if is_met { @relied_on = together } else { @alternatives[conditions] = together }
  is_met
}

// Conditions multiply, so the search has to stop somewhere.
const most_situations = 500

// Returns false if there were too many to try.
pub fn try_each_situation(draw: fn(edit Situation)) -> Bool {
  var found = Set<List<Condition>>(), tried = 0
  found.put([])
  while tried < found.size {
    if tried == most_situations { return false }
    var situation = Situation { holding: found.key_at(tried) }
    draw(edit situation)
    for _, holding in situation.alternatives { found.put(holding.sorted_by(it => it.sort_key())) }
    tried += 1
  }

  true
}
