// Writes out the lists in `:is()` and `:where()`, so that each counts as its selectors do.
import ../rules { Scope }
import ../tokens { joined, split_at_commas, tokenize }
import ./selectors { Specificity, has_list }
import ./steps { Step, is_tag, read_steps, standard_spelling, write_steps }

// Lists multiply, so this has to stop somewhere.
const most_selectors = 1000

type TooMany {}

// Scopes without lists, which together style the same elements with the same specificity.
pub fn spell_out(scope: Scope) -> List<Scope> {
  if not has_list(scope.selector) { return at_each_weight(scope, scope.selector) }
  chains = chains_of(scope.selector) catch _ { return [Scope { ..scope, is_too_complex: true }] }
  if chains.is_empty() { return [scope] }
  chains.flat_map(chain => at_each_weight(scope, write_steps(chain)))
}

// If its weight is in doubt, the greater one has a condition.
fn at_each_weight(scope: Scope, selector: Str) -> List<Scope> {
  (most, least) = (scope.specificity.most, scope.specificity.least)
  if least == most { return [Scope { ..scope, selector }] }
  [
    Scope { ..scope, selector, specificity: Specificity { most: least, least } },
    Scope { ..scope, selector, conditions: scope.conditions + [:list_known(scope.selector)] },
  ]
}

// Each chain is the steps of one selector. A step's tag comes first, and "*" is left out.
fn chains_of(selector: Str) -> List<List<Step>> fails TooDeep | TooMany {
  max_depth 100

  var chains: List<List<Step>> = [[]]
  for step in read_steps(selector, joined) {
    tag = step.demands.filter(it => is_tag(it)).join("").lower_ascii()
    demands: List<Text> = if tag is "" | "*" { [] } else { [tag] }
    for edit chain in chains { chain.push(Step { combinator: step.combinator, demands }) }

    for demand in step.demands.filter(it => not is_tag(it)) {
      ways = ways_to_meet(demand)
      var narrowed = List<List<Step>>()
      for chain in chains {
        for way in ways { add_some(edit narrowed, overlaps(chain, way)) }
      }

      chains = Set.of(narrowed.filter(chain => chain.all(is_possible))).into_list()
    }
  }

  chains
}

fn add_some(edit chains: List<List<Step>>, take more: List<List<Step>>) {
  chains.append(more)
  if chains.size > most_selectors { fail TooMany {} }
}

fn is_possible(step: Step) -> Bool { step.demands.count(it => is_tag(it)) <= 1 }

fn ways_to_meet(demand: Str) -> List<List<Step>> fails TooDeep | TooMany {
  if not has_list(demand) or not demand.ends_with(")") { return [one_step([demand])] }
  (name, some(inside)) = demand.trim_suffix(")").cut('(') else return [one_step([demand])]
  items = split_at_commas(tokenize(inside)).map(joined)
  match name.lower_ascii() {
    ":is" | ":where" => chains_in(items.filter(it => may_be_listed(it)))
    ":not" => [one_step(chains_in(items).map(it => "{name}({write_steps(it)})"))]
    ":has" | ":host" | ":host-context" | "::slotted" =>
      items.flat_map(it => spell_argument(it)).map(it => one_step(["{name}({it})"]))
    else => [one_step([demand])]
  }
}

// A step that a list adds may be outside the element, so it can't be written inside `:has()`.
fn spell_argument(selector: Str) -> List<Text> fails TooDeep | TooMany {
  (chains, size) = (chains_of(selector), read_steps(selector, joined).size)
  if chains.any(chain => chain.size > size) {
    [selector]
  } else {
    chains.map(it => write_steps(it))
  }
}

fn one_step(take demands: List<Text>) -> List<Step> { [Step { demands }] }

fn chains_in(selectors: [Text]) -> List<List<Step>> fails TooDeep | TooMany {
  var chains = List<List<Step>>()
  for selector in selectors { add_some(edit chains, chains_of(selector)) }
  chains
}

// A browser passes over a selector in a list if it's unfinished or has a pseudo-element.
fn may_be_listed(selector: Str) -> Bool {
  steps = read_steps(selector, standard_spelling)
  steps[0].combinator == " "
    and steps.all(
      step => not step.demands.is_empty() and not step.demands.any(it => it.starts_with("::"))
    )
}

// The ways for one element to match both chains. For ".a p" and ".b p", those are ".a .b p",
// ".b .a p" and ".a.b p".
fn overlaps(a: [Step], b: [Step]) -> List<List<Step>> fails TooDeep | TooMany {
  max_depth 100

  (rest_of_a, end_of_a) = (a[..a.size - 1], a[a.size - 1])
  (rest_of_b, end_of_b) = (b[..b.size - 1], b[b.size - 1])
  demands = Set.of(end_of_a.demands + end_of_b.demands).into_list().sorted_by(it => not is_tag(it))
  (by_a, by_b) = (Step { ..end_of_a, demands }, Step { ..end_of_b, demands })
  if rest_of_b.is_empty() { return [rest_of_a + [by_a]] }
  if rest_of_a.is_empty() { return [rest_of_b + [by_b]] }

  // The step before belongs to one chain, while the other reaches further back, or to both.
  var found = List<List<Step>>()
  if can_reach_past(by_a, by_b) {
    further = rest_of_a + [Step { combinator: by_a.combinator }]
    add_some(edit found, overlaps(further, rest_of_b).map(it => it + [by_b]))
  }

  if can_reach_past(by_b, by_a) {
    further = rest_of_b + [Step { combinator: by_b.combinator }]
    add_some(edit found, overlaps(rest_of_a, further).map(it => it + [by_a]))
  }

  if by_a.is_sibling() == by_b.is_sibling() {
    stricter = if by_a.combinator is ">" | "+" { by_a } else { by_b }
    add_some(edit found, overlaps(rest_of_a, rest_of_b).map(it => it + [stricter]))
  }

  found
}

fn can_reach_past(far: Step, near: Step) -> Bool {
  far.combinator == " " or (far.combinator != "+" and near.is_sibling())
}
