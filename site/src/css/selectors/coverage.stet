// One selector covers another if it styles every element that the other does, whatever the HTML.
// So ".btn" covers ".nav a.btn:hover", and two spellings of one selector cover each other.
import ./steps { Step, read_steps, standard_spelling }

// A pseudo-element such as "::after" isn't the element itself.
fn step_covers(wide: Step, narrow: Step) -> Bool {
  wide.demands.all(it => it == "*" or narrow.demands.has(it))
    and narrow.demands.all(it => not it.starts_with("::") or wide.demands.has(it))
}

fn covers(wide: [Step], narrow: [Step]) -> Bool {
  // These are the steps of `narrow` that the next step of `wide` could stand for.
  var places: List<Int> = [narrow.size - 1]
  for step in reverse wide {
    places.retain(at => step_covers(step, narrow[at]))
    furthest = places.max() else return false
    places = List
      .filled_by(furthest, from => from)
      .filter(
        from => places.any(
          to => from < to and amounts_to(narrow[from + 1..to + 1], step.combinator)
        )
      )
  }

  true
}

// Whether some steps in a row lead only where a combinator does.
fn amounts_to(steps: [Step], combinator: Str) -> Bool {
  match combinator {
    " " => not steps[0].is_sibling()
    ">" => steps[0].combinator == ">" and steps[1..].all(step => step.is_sibling())
    "~" => steps.all(step => step.is_sibling())
    else => steps is [only] and only.combinator == combinator
  }
}

// Each selector is filed under its rarest demand, so that few have to be compared.
pub type Coverage {
  steps: Map<Text, List<Step>>,
  filed: Map<Text, List<Text>>,
  // How often each demand is made.
  pub readonly demands: Map<Text, Int>,
}

pub fn Coverage.new(selectors: [Text]) -> Coverage {
  steps = Map.of(selectors, it => (it, read_steps(it, standard_spelling)))
  var counts = Map<Text, Int>(), filed = Map<Text, List<Text>>()
  for _, own in steps {
    for demand in demands_in(own) { counts.get_or_insert(demand, 0) += 1 }
  }

  for selector, own in steps {
    rarest = demands_in(own).min_by(it => (it == "*", counts[it])) else continue
    filed.get_or_insert(rarest, []).push(selector)
  }

  Coverage { steps, filed, demands: counts }
}

pub fn Coverage.has(self, selector: Str) -> Bool { @steps.has(selector) }

pub fn Coverage.selectors_where(self, is_wanted: fn([Step]) -> Bool) -> List<Text> {
  @steps.keys().filter(selector => is_wanted(@steps[selector]))
}

fn demands_in(steps: [Step]) -> List<Text> { steps.flat_map(step => step.demands) }

// Comparing gets slow for selectors far longer than anyone writes, as when closing braces are lost.
const most_spaces = 30

pub fn is_too_long(selector: Str) -> Bool { selector.count(" ") > most_spaces }

// The selector, and then the others that cover it.
pub fn Coverage.with_wider(self, selector: Str) -> List<Text> {
  if is_too_long(selector) { return [selector] }
  if @steps.get(selector) is some(own) { return @with_covering(selector, own) }
  @with_covering(selector, read_steps(selector, standard_spelling))
}

fn Coverage.with_covering(self, selector: Str, own: [Step]) -> List<Text> {
  var found: List<Text> = [selector]
  for demand in Set.of(demands_in(own) + ["*"]) {
    candidates = @filed.get(demand) else continue
    found.append(candidates.filter(it => it != selector and covers(@steps[it], own)))
  }

  found
}
