// Reads a selector as a step for each element that it mentions.
import ../tokens { Token, call_end, joined, tokenize }

// What a selector asks of one element, such as "a" and ":hover". The combinator leads to it from
// the step before.
pub data Step { combinator: Text = " ", demands: List<Text> = [] }

pub fn Step.is_sibling(self) -> Bool { @combinator is "+" | "~" }

pub fn is_tag(demand: Str) -> Bool { demand[0] is not '.' | '#' | '[' | ':' | '&' }

// These may be written with one colon.
const old_pseudo_elements = [":before", ":after", ":first-line", ":first-letter"]

pub fn is_pseudo_element(demand: Str) -> Bool {
  demand.starts_with("::") or old_pseudo_elements.any(it => demand.equals_no_case_ascii(it))
}

// `spell` gives the text of each demand.
pub fn read_steps(selector: Str, spell: fn([Token]) -> Text) -> List<Step> {
  tokens = tokenize(selector)
  var steps = List<Step>(), step = Step {}, at = 0
  while at < tokens.size {
    is_combinator = tokens[at].text is ">" | "+" | "~"
    if not step.demands.is_empty() and (is_combinator or tokens[at - 1].end() < tokens[at].start) {
      steps.push(replace(edit step, Step {}))
    }

    var name = at
    while name + 1 < tokens.size and tokens[name].text is "." | ":" { name += 1 }
    end = call_end(tokens, name) else tokens.size
    if is_combinator {
      step.combinator = tokens[at].text
    } else {
      step.demands.push(spell(tokens[at..end]))
    }

    at = end
  }

  steps + [step]
}

pub fn standard_spelling(demand: [Token]) -> Text {
  text = joined(demand)
  if demand is [bracket, name, ..] and bracket.is_sign("[") {
    rest = demand[2..].map(token => token.text.replace("\"", "").replace("'", ""))
    return "[{name.text.lower_ascii()} {rest.join(" ")}"
  }

  if text.has('.') or text.has('#') or text.has('[') { return text }
  lower = text.lower_ascii()
  if old_pseudo_elements.has(lower) { ":{lower}" } else { lower }
}

pub fn write_steps(chain: [Step]) -> Text {
  words = chain.map(step => {
    compound = if step.demands.is_empty() { "*" } else { step.demands.join("") }
    if step.combinator == " " { compound } else { "{step.combinator} {compound}" }
  })

  words.join(" ")
}
