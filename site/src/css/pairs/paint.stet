// Works out every color that a value might paint, for finding pairs. There's no HTML to go by, so
// the selectors are the guide.
import colors { Color }
import ../../color/distance { is_opaque }
import ../painting/cascade { Cascade }
import ../painting/shades { Ink }
import ../painting/situations { Situation }
import ../painting/variables { brought_by, definition, inner_setters, may_be_theme }
import ../selectors/page { root_selectors }
import ../values { Term, unset_words }

// A value paints several inks if it's a gradient. If it isn't `is_known`, its inks are only what
// goes into it, as for `color-mix`. It has a clear part if some of it is `transparent`.
pub data Paint { inks: List<Ink> = [], is_known: Bool = true, has_clear_part: Bool = false }

pub fn Paint.is_solid(self) -> Bool {
  @is_known and not @has_clear_part and @inks.all(ink => is_opaque(ink.color))
}

pub fn Paint.colors(self) -> List<Color> { @inks.map(ink => ink.color) }

pub fn Paint.is_unset(self) -> Bool { @is_known and @inks.is_empty() }

// All that some terms from `possible_terms` might paint.
pub fn possible_paint(terms: [Term]) -> Paint {
  inks = terms.filter_map(term => if term is :color(found) { some(Ink(found)) } else { none })
  Paint { inks: Set.of(inks).into_list(), is_known: not terms.any(term => term is :calculated(_)) }
}

// An element and those around it, nearest first. Each is known by the selectors that style it.
// `inner_count` of them are there for the selector itself, or for those that it begins with.
pub type Ancestry { elements: List<List<Text>>, inner_count: Int }

pub fn Ancestry.new(cascade: Cascade, selectors: [Text]) -> Ancestry {
  var elements = inner_setters(cascade, selectors).map(it => List.filled(1, it))
  inner_count = elements.size
  if cascade.sets_variables("body") and not root_selectors.has(selectors[0]) {
    elements.push(["body"])
  }

  elements.push(root_selectors)
  Ancestry { elements, inner_count }
}

// Each place where the HTML could put a theme: on one of the elements, or between two of them.
pub fn Ancestry.placements(self, cascade: Cascade, theme: Str) -> List<Ancestry> {
  if not may_be_theme(theme) { return [] }

  // What a theme brings with it is either around it or on the root.
  brought = brought_by(theme, cascade)
  var short = copy self
  short.elements[@elements.size - 1].extend(brought)
  var long = copy short
  for selector in reverse brought { long.elements.insert(@inner_count, [selector]) }

  List.filled_by(@inner_count + 1, at => long.with_element(at, theme))
    + List.filled_by(@inner_count + brought.size, at => long.with_selector(at, theme))
    + List.filled_by(
      @elements.size - @inner_count,
      at => short.with_selector(@inner_count + at, theme),
    )
}

fn Ancestry.with_element(take self, at: Int, selector: Str) -> Ancestry {
  @elements.insert(at, [selector])
  if at < @inner_count { @inner_count += 1 }
  self
}

fn Ancestry.with_selector(take self, at: Int, selector: Str) -> Ancestry {
  @elements[at].push(selector)
  self
}

// The element where the page's own colors start looking for their variables.
pub fn Ancestry.page_start(self, edit situation: Situation) -> Int {
  if @inner_count > 0 and situation.meets([:inside_body]) { @inner_count } else { 0 }
}

// Adds the variables that it looks for to `variables`. Each definition is followed just once, so a
// cycle does no harm.
pub fn Ancestry.paint(
  self,
  cascade: Cascade,
  terms: [Term],
  start: Int,
  edit situation: Situation,
  edit variables: Set<Text>,
) -> Paint {
  var paint = Paint {}, has_more = false, followed = Set<(Text, Int?)>()
  var waiting = stack(terms, start)

  // A variable that's defined by way of a cycle or a missing one gives way to its fallback.
  var fallbacks = List<(Term, Int)>(), may_be_broken = false

  while waiting.pop() is some((term, element)) {
    match term {
      :color(found) => paint.inks.push(Ink(found))
      :light_dark(light, dark) =>
        waiting.append(stack(if situation.meets([:dark]) { dark } else { light }, element))
      :gradient(inner) | :part(inner) => waiting.append(stack(inner, element))
      :image => has_more = true
      :keyword("transparent") => paint.has_clear_part = true
      :keyword(word) => has_more = has_more or not unset_words.has(word)
      :calculated(inputs) => {
        paint.is_known = false
        waiting.append(stack(inputs.reversed(), element))
      }
      :variable(name, fallback) => {
        variables.add(name)
        if cascade.registered.has(name) {
          // Its @property rule can stop it being inherited, or refuse a value, so any may show.
          all = possible_paint(cascade.reached_from([copy term]))
          paint.inks.extend(all.inks)
          paint.is_known = paint.is_known and all.is_known
          (has_more, may_be_broken) = (true, true)
        } else if definition(@elements, cascade, name, element, edit situation) is some(value) {
          fallbacks.append(stack(fallback, element))
          is_new = followed.put((copy name, value.element))
          if is_new {
            waiting.append(stack(value.terms, value.element))
          } else {
            may_be_broken = true
          }
        } else if fallback.is_empty() {
          may_be_broken = true
          if followed.put((copy name, none)) {
            waiting.append(stack(cascade.stand_in(name), element))
          }
        } else {
          waiting.append(stack(fallback, element))
        }
      }
    }

    if may_be_broken { waiting.append(replace(edit fallbacks, [])) }
  }

  // A picture or a system color paints something, though there's no telling what.
  if has_more and paint.inks.is_empty() { paint.is_known = false }
  paint
}

// The first term comes last, to be popped first.
fn stack(terms: [Term], element: Int) -> List<(Term, Int)> {
  List.filled_by(terms.size, i => (terms[terms.size - 1 - i], element))
}
