// What the merges did to each pair's contrast. It's measured afresh, and not taken on trust.
import colors { Color }
import ../color/contrast { contrast }
import ../css/painting/shades { Ink }
import ../css/pairs/pairs { Pair }
import ./conversion { Conversion }
import ./merges { after, shade_after }

pub table Verdict | label: Str {
  dropped         | "Now fails"
  still_fails     | "Already failed"
  rescued         | "Now passes"
  passes          | "Passes"
}

table verdict(has_passed: Bool, passes_now: Bool) -> Verdict {
  true  | true  => :passes
  true  | false => :dropped
  false | true  => :rescued
  false | false => :still_fails
}

pub data Outcome {
  pair: Pair,
  text: Color,
  background: Color,
  before: F64,
  after: F64,
  verdict: Verdict,
}

pub fn Outcome.new(pair: Pair, conversion: Conversion) -> Outcome {
  targets = conversion.merges.targets
  minimum = conversion.merges.limits.level.ratio
  (text, background) = (after(pair.text, targets), shade_after(pair.background, targets))
  (was, now) = (contrast(pair.text.color, pair.background.color()), contrast(text, background))
  Outcome {
    pair,
    text,
    background,
    before: was,
    after: now,
    verdict: verdict(was >= minimum, now >= minimum),
  }
}

// The weakest come first.
pub fn list_outcomes(conversion: Conversion) -> List<Outcome> {
  var outcomes = conversion.merges.limits.pairs.map(pair => Outcome(pair, conversion))
  outcomes.sort_with((a, b) => a.after < b.after)
  outcomes
}

pub fn summarize(outcomes: [Outcome], level: Str) -> Text {
  if outcomes.is_empty() { return "There are no text and background pairs to measure." }
  passed = outcomes.count(it => it.verdict is :passes | :dropped)
  passing = outcomes.count(it => it.verdict is :passes | :rescued)
  dropped = outcomes.count(it => it.verdict is :dropped)
  pairs = outcomes.size.with_noun("text and background pair", "text and background pairs")
  "Of {pairs}, {passed.with_commas()} reached {level} before, {passing.with_commas()} after, and {dropped} dropped below it."
}

// As in "--black on --white".
pub fn pair_names(pair: Pair, conversion: Conversion) -> Text {
  behind = pair.background.inks().map(ink => ink_name(ink, conversion))
  "{ink_name(pair.text, conversion)} on {behind.join(" over ")}"
}

// What stands for an ink in the new stylesheet.
pub fn ink_name(ink: Ink, conversion: Conversion) -> Text {
  if not ink.is_fixed and conversion.names.get(ink.color) is some(name) {
    "--{name}"
  } else {
    "{ink.color}"
  }
}
