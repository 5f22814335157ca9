// One selector covers another if it styles every element that the other does, whatever the HTML.
// So ".btn" covers ".nav a.btn:hover", and two spellings of one selector cover each other.
import ./tokens { Token, joined, tokenize }
import ./values { call_end }

// What a selector asks of one element, such as "a" and ":hover". The combinator leads to it from
// the step before.
type Step { combinator: Text = " ", demands: List<Text> = [] }

fn read_steps(selector: Str) -> List<Step> {
  tokens = tokenize(selector)
  var steps = List<Step>(), step = Step {}, at = 0
  while at < tokens.size {
    is_combinator = tokens[at].text is ">" | "+" | "~"
    if not step.demands.is_empty() and (is_combinator or tokens[at - 1].end() < tokens[at].start) {
      steps.push(replace(edit step, Step {}))
    }

    var name = at
    while name + 1 < tokens.size and tokens[name].text is "." | ":" { name += 1 }
    end = call_end(tokens, name) else tokens.size
    if is_combinator {
      step.combinator = tokens[at].text
    } else {
      step.demands.push(standard_spelling(tokens[at..end]))
    }

    at = end
  }

  steps + [step]
}

fn standard_spelling(demand: [Token]) -> Text {
  text = joined(demand)
  if demand is [bracket, name, ..] and bracket.is_sign("[") {
    rest = demand[2..].map(token => token.text.replace("\"", "").replace("'", ""))
    return "[{name.text.lower_ascii()} {rest.join(" ")}"
  }

  if text.has('.') or text.has('#') or text.has('[') { return text }
  lower = text.lower_ascii()
  if lower is ":before" | ":after" | ":first-line" | ":first-letter" { ":{lower}" } else { lower }
}

// A pseudo-element such as "::after" isn't the element itself.
fn Step.covers(self, other: Step) -> Bool {
  @demands.all(it => it == "*" or other.demands.has(it))
    and other.demands.all(it => not it.starts_with("::") or @demands.has(it))
}

fn covers(wide: [Step], narrow: [Step]) -> Bool {
  // These are the steps of `narrow` that the next step of `wide` could stand for.
  var places: List<Int> = [narrow.size - 1]
  for step in reverse wide {
    places.retain(at => step.covers(narrow[at]))
    furthest = places.max() else return false
    places = List
      .filled_by(furthest, from => from)
      .filter(
        from => places.any(
          to => from < to and amounts_to(narrow[from + 1..to + 1], step.combinator)
        )
      )
  }

  true
}

// Whether some steps in a row lead only where a combinator does.
fn amounts_to(steps: [Step], combinator: Str) -> Bool {
  match combinator {
    " " => not is_sibling(steps[0])
    ">" => steps[0].combinator == ">" and steps[1..].all(is_sibling)
    "~" => steps.all(is_sibling)
    else => steps is [only] and only.combinator == combinator
  }
}

fn is_sibling(step: Step) -> Bool { step.combinator is "+" | "~" }

// Each selector is filed under its rarest demand, so that few have to be compared.
pub type Coverage { steps: Map<Text, List<Step>>, filed: Map<Text, List<Text>> }

pub fn Coverage.new(selectors: [Text]) -> Coverage {
  steps = Map.of(selectors, it => (it, read_steps(it)))
  var counts = Map<Text, Int>(), filed = Map<Text, List<Text>>()
  for _, own in steps {
    for demand in demands_in(own) { counts.get_or_insert(demand, 0) += 1 }
  }

  for selector, own in steps {
    rarest = demands_in(own).min_by(it => (it == "*", counts[it])) else continue
    filed.get_or_insert(rarest, []).push(selector)
  }

  Coverage { steps, filed }
}

fn demands_in(steps: [Step]) -> List<Text> { steps.flat_map(step => step.demands) }

// Comparing gets slow for selectors far longer than anyone writes, as when closing braces are lost.
const most_spaces = 30

// The selector, and then the others that cover it.
pub fn Coverage.with_wider(self, selector: Str) -> List<Text> {
  if selector.count(" ") > most_spaces { return [selector] }
  own = read_steps(selector)
  var found: List<Text> = [selector]
  for demand in Set.of(demands_in(own) + ["*"]) {
    candidates = @filed.get(demand) else continue
    found.append(candidates.filter(it => it != selector and covers(@steps[it], own)))
  }

  found
}
