// Which selectors stand for the page. Some callers go by a selector's whole text, and others by its
// steps. The two don't always agree: "body.dark" and "html body" are the page only by their steps.
import ./steps { Step, is_pseudo_element }

// These are the root of every page.
pub const root_selectors: List<Text> = ["html", ":root"]

// ":host" is a root too, but only in a shadow tree.
const any_roots: List<Text> = root_selectors + [":host"]

// The page by its text, from the inside out.
pub const page_selectors: List<Text> = [Text("body")] + any_roots

pub type Role = body | root | inner

// Which part of the page a step is about, whatever else it asks of that element.
pub fn role(step: Step) -> Role {
  if step.demands.all(it => it[0] == '.') { return :inner }
  if step.demands.any(it => is_pseudo_element(it)) { return :inner }
  if step.demands.any(it => it.equals_no_case_ascii("body")) { return :body }
  if step.demands.any(it => names_root(it)) { :root } else { :inner }
}

pub fn names_root(demand: Str) -> Bool {
  name = demand.cut('(').0
  any_roots.any(it => name.equals_no_case_ascii(it))
}
