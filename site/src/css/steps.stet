// Reads a selector as a step for each element that it mentions.
import ./tokens { Token, joined, tokenize }
import ./values { call_end }

// What a selector asks of one element, such as "a" and ":hover". The combinator leads to it from
// the step before.
pub data Step { combinator: Text = " ", demands: List<Text> = [] }

pub fn Step.is_sibling(self) -> Bool { @combinator is "+" | "~" }

// `spell` gives the text of each demand.
pub fn read_steps(selector: Str, spell: fn([Token]) -> Text) -> List<Step> {
  tokens = tokenize(selector)
  var steps = List<Step>(), step = Step {}, at = 0
  while at < tokens.size {
    is_combinator = tokens[at].text is ">" | "+" | "~"
    if not step.demands.is_empty() and (is_combinator or tokens[at - 1].end() < tokens[at].start) {
      steps.push(replace(edit step, Step {}))
    }

    var name = at
    while name + 1 < tokens.size and tokens[name].text is "." | ":" { name += 1 }
    end = call_end(tokens, name) else tokens.size
    if is_combinator {
      step.combinator = tokens[at].text
    } else {
      step.demands.push(spell(tokens[at..end]))
    }

    at = end
  }

  steps + [step]
}

pub fn standard_spelling(demand: [Token]) -> Text {
  text = joined(demand)
  if demand is [bracket, name, ..] and bracket.is_sign("[") {
    rest = demand[2..].map(token => token.text.replace("\"", "").replace("'", ""))
    return "[{name.text.lower_ascii()} {rest.join(" ")}"
  }

  if text.has('.') or text.has('#') or text.has('[') { return text }
  lower = text.lower_ascii()
  if lower is ":before" | ":after" | ":first-line" | ":first-letter" { ":{lower}" } else { lower }
}
