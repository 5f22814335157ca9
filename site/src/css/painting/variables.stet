// Where an element's variables get their values, and which selectors may be themes.
import ../selectors/page { page_selectors, root_selectors }
import ../selectors/selectors { lineage }
import ../values { Term }
import ./cascade { Cascade, inherits }
import ./situations { Situation }

// Some terms, and the element that declares them. Their variables are looked up from there.
pub data Value { terms: List<Term>, element: Int }

// `elements` are an element and those around it, nearest first, each with the selectors that style
// it. The search begins at the one at `from`.
pub fn definition(
  elements: [List<Text>],
  cascade: Cascade,
  variable: Str,
  from: Int,
  edit situation: Situation,
) -> Value? {
  for element in from..elements.size {
    terms = cascade.value(elements[element], variable, edit situation) else continue
    if terms is [:keyword("initial")] { return none }
    if not (terms is [only] and inherits(only)) { return Value { terms, element } }
  }

  none
}

// The body and the root are always there, but only the HTML can say where another selector is.
pub fn may_be_theme(selector: Str) -> Bool {
  selector != "body" and not root_selectors.has(selector)
}

// Those of some selectors that set variables, and aren't the page.
pub fn inner_setters(cascade: Cascade, selectors: [Text]) -> List<Text> {
  selectors.filter(it => cascade.sets_variables(it) and not page_selectors.has(it))
}

// A theme such as ".dark .card" brings ".dark" with it.
pub fn brought_by(theme: Str, cascade: Cascade) -> List<Text> {
  inner_setters(cascade, lineage(theme)[1..])
}
