// Draws selectors with lists in them. Written out, each has to match just the elements that it did.
import random
import /site/src/css/rules { Scope }
import /site/src/css/selectors/lists { spell_out }
import ./browser
import ./drawn { pick }
import ./tally { all_pass, are_enough, exit_code }

const selector_count = 3000

// "§" stands for a plain selector, and "¶" for a list.
const usual_forms: List<Text> = [":is(¶)", ":where(¶).y", "§:is(¶)", "§:not(:where(¶))"]
const has_forms: List<Text> = ["§:has(:is(¶))", "§:has(> b :is(¶))"]

fn draw_selector(depth: Int, edit rng: random.Rng) -> Text {
  var selector = draw_step(depth, edit rng)
  for _ in 0..rng.below(3) {
    selector += pick([" ", " ", " > ", " + ", " ~ "], edit rng) + draw_step(depth, edit rng)
  }

  selector
}

fn draw_step(depth: Int, edit rng: random.Rng) -> Text {
  plain = pick(["*", "b", "i", ".x", ".y", "b.x", ":first-child"], edit rng)
  if depth == 0 or rng.chance(0.5) { return plain }

  list = List.filled_by(1 + rng.below(2), _ => draw_selector(depth - 1, edit rng)).join(", ")

  // CSS allows no `:has()` inside another.
  forms = if list.contains(":has") { usual_forms } else { usual_forms + has_forms }
  pick(forms, edit rng).replace("§", plain).replace("¶", list)
}

fn spelled(selector: Str) -> Text {
  Set.of(spell_out(Scope { selector }).map(it => it.selector)).keys().join(", ")
}

fn main() -> u8 {
  var rng = random.new(1)
  selectors =
    List.filled_by(selector_count, i => draw_selector(1 + i % 2, edit rng)).sorted_by(it => it.size)
  spellings = selectors.map(selector => spelled(selector))
  (matched, matched_by_spellings) = (browser.matches(selectors), browser.matches(spellings))

  var faults = List<Text?>(), telling = 0
  for i, selector in selectors {
    if selector != spellings[i] and matched[i].count > 0 { telling += 1 }
    is_same = matched[i] == matched_by_spellings[i]
    faults.push(if is_same { none } else { "{selector} isn't the same as {spellings[i]}" })
  }

  exit_code([
    all_pass("selectors", faults),
    are_enough("that were written out and matched something", telling, selector_count / 4),
  ])
}
