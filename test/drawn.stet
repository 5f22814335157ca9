// Draws stylesheets that spread the colors of one selector, `.a`, over several rules.
import colors
import random

// In a value, each "§" stands for a new color, and each "¤" for one of a few variables.
// In a wrapper, "¶" stands for the rule.
pub data Family {
  name: Text,
  wrappers: List<Text> = ["¶"],
  // The selectors that set colors, and what they may say.
  painters: List<Text> = [".a", ".a", ".b, .a"],
  paints: List<Text>,
  // The same for variables.
  definers: List<Text> = [],
  definitions: List<Text> = [],
  most_in_a_rule: Int = 3,
}

pub fn Family.draw(self, seed: Int) -> Text {
  var rng = random.new(seed), rules = List<Text>()
  for _ in 0..2 + rng.below(5) { rules.push(@rule(@painters, @paints, edit rng)) }
  if not @definers.is_empty() {
    for _ in 0..2 + rng.below(6) { rules.push(@rule(@definers, @definitions, edit rng)) }
  }

  rng.shuffle(edit rules)
  var source = rules.join("\n")
  while source.contains("¤") {
    source = source.replace_first("¤", pick(["--p", "--q", "--r"], edit rng))
  }

  while source.contains("§") { source = source.replace_first("§", shade(edit rng)) }
  source
}

fn Family.rule(self, selectors: List<Text>, choices: List<Text>, edit rng: random.Rng) -> Text {
  var declarations = List<Text>()
  for _ in 0..=rng.below(@most_in_a_rule) {
    declaration = pick(choices, edit rng)
    declarations.push(if rng.chance(0.15) { "{declaration} !important" } else { declaration })
  }

  rule = "{pick(selectors, edit rng)} \{ {declarations.join("; ")} }"
  pick(@wrappers, edit rng).replace("¶", rule)
}

pub fn pick(choices: List<Text>, edit rng: random.Rng) -> Text { choices[rng.below(choices.size)] }

// A middling gray or a near white. One on the other is close to 4.5:1, so merges often matter.
fn shade(edit rng: random.Rng) -> Text {
  level = (if rng.chance(0.5) { 100 } else { 228 }) + rng.below(20)
  "{colors.rgb(u8(level + rng.below(8)), u8(level + rng.below(8)), u8(level + rng.below(8)))}"
}
