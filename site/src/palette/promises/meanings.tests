// Colors that mean different things never share a name, and a color with a meaning keeps its hue.
import ../fixtures { names_in }

test "a color that means both error and warning doesn't share a name with success" {
  both = `.error{color:#b45a1e} .warning-icon{color:#b45a1e} `
  expect names_in(both + `.success{color:#b65c1e}`) == ["brown-500", "success-500"]
  expect names_in(both + `.note{color:#b65c1e}`) == ["brown-500", "brown-500"]
}

const meaning_selectors = [".error", ".ok", ".warn", ".info"]

// Each bit of `mix` picks one meaning.
fn selectors_for(mix: Int) -> List<Text> {
  var selectors: List<Text> = [".plain"]
  for bit, selector in meaning_selectors {
    if (mix >> bit) & 1 == 1 { selectors.push(selector) }
  }

  selectors
}

test "two close colors share a name just if they mean the same, or one means nothing" {
  (first, second) = (each(0..16), each(0..16))
  source = selectors_for(first).map(it => "{it} \{ fill: #b45a1e }").join("")
    + "{selectors_for(second).reversed().join(", ")} \{ fill: #b65c1e }"
  names = names_in(source)
  expect (names[0] == names[1]) == (first == second or first == 0 or second == 0)
}

test "a tint is kept, whichever meanings it has" {
  mix = each(0..16)
  names = names_in(
    "a \{ border-color: #f9f9f9 #f9f9f9 } {selectors_for(mix).join(", ")} \{ fill: #fef8f7 }"
  )
  expect (names[0] == names[1]) == (mix == 0)
}
