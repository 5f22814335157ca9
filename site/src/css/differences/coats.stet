// Works out the colors that a value paints together, with each gradient's stops in order, for
// finding differences.
import ../../color/distance { is_opaque, white }
import ../painting/cascade { Cascade }
import ../painting/shades { Ink, Shade }
import ../painting/situations { Situation }
import ../painting/variables { definition }
import ../values { Term, unset_words }

// This stands for a page that has no background.
pub const blank_page = Shade { ink: Ink { color: white, is_fixed: true } }

// This stands for `transparent`.
const no_ink = Ink { color: white.with_alpha(0), is_fixed: true }

// A color that can't be measured is none. It `has_more` if there's a picture, another file's
// variable or an unknown word, any of which might paint something.
pub data Coat { colors: List<Ink?> = [], gradients: List<List<Ink?>> = [], has_more: Bool = false }

pub fn Coat.inks(self) -> List<Ink> { @colors.filter_map(it => it) }

fn Coat.has_ink(self) -> Bool { @colors.any(it => it != no_ink) }

fn Coat.is_unknown(self) -> Bool { @has_more and not @has_ink() and @gradients.is_empty() }

pub fn Coat.is_clear(self) -> Bool { not @has_more and not @has_ink() and @gradients.is_empty() }

// Whether nothing behind it matters.
pub fn Coat.hides_all(self) -> Bool {
  if @is_unknown() { return true }
  seen = if @has_ink() { copy @colors } else { @gradients.flat_map(stops => stops) }
  not seen.is_empty() and seen.all(it => it.map(ink => is_opaque(ink.color)) else true)
}

// What its gradients are laid over.
pub fn Coat.ground(self, behind: [Shade]) -> List<Shade> {
  if @is_unknown() { return [] }
  if @has_ink() { laid_over(@inks(), behind) } else { behind }
}

// A gradient counts as each of its stops.
pub fn Coat.over(self, behind: [Shade]) -> List<Shade> {
  ground = @ground(behind)
  if @gradients.is_empty() { return ground }
  stops = laid_over(@gradients.flat_map(it => it.filter_map(stop => stop)), ground)
  if @has_ink() { ground + stops } else { stops }
}

// Gradients on gradients multiply, so this has to stop somewhere.
const most_shades = 100

// How some inks look on a background. Where that can't be measured it has no shades, and then
// neither has an ink that's see-through.
pub fn laid_over(inks: [Ink], behind: [Shade]) -> List<Shade> {
  var shades = List<Shade>()
  for ink in inks {
    if is_opaque(ink.color) {
      shades.push(Shade { ink })
    } else if ink == no_ink {
      shades.extend(behind)
    } else {
      shades.append(behind.map(it => Shade { ink, under: it.inks() }))
    }

    shades.truncate(most_shades)
  }

  shades
}

// The variables that were looked for, and whether each was found on a box inside the page.
pub type Lookups = Set<(Text, Bool)>

// Variables that use each other multiply, so a value may use this many in all.
const most_variables = 200

type TooMany {}

type Filler {
  cascade: read Cascade,
  elements: [List<Text>],
  page_start: Int,
  open: List<(Text, Int?)> = [],
  count: Int = 0,
}

// `elements` are as for `definition`, and the terms are declared on the one at `start`.
pub fn fill_in(
  terms: [Term],
  cascade: Cascade,
  elements: [List<Text>],
  page_start: Int,
  start: Int,
  edit situation: Situation,
  edit lookups: Lookups,
) -> Coat {
  var filler = Filler { cascade, elements, page_start }, coat = Coat {}
  _ = filler.add(terms, start, edit coat, edit situation, edit lookups) catch _ {
    return Coat { colors: [none] }
  }

  coat
}

// Returns false if a variable is missing or in a cycle, and has no fallback.
fn Filler.add(
  edit self,
  terms: [Term],
  at: Int,
  edit coat: Coat,
  edit situation: Situation,
  edit lookups: Lookups,
) -> Bool fails TooDeep | TooMany {
  max_depth 100

  var is_whole = true
  for term in terms {
    match term {
      :color(found) => coat.colors.push(Ink(found))
      :keyword("transparent") => coat.colors.push(no_ink)
      :keyword("currentcolor") => coat.colors.push(none)
      :keyword(word) => coat.has_more = coat.has_more or not is_idle(word)
      :image | :calculated([]) => coat.has_more = true
      :calculated(_) => coat.colors.push(none)
      :light_dark(light, dark) => {
        half = if situation.meets([:dark]) { dark } else { light }
        is_whole = @add(half, at, edit coat, edit situation, edit lookups) and is_whole
      }
      :gradient(parts) => {
        var inside = Coat {}
        is_whole = @add(parts, at, edit inside, edit situation, edit lookups) and is_whole
        coat.gradients.push(inside.colors)
      }
      :part(inner) => {
        var part = Coat {}
        is_whole = @add(inner, at, edit part, edit situation, edit lookups) and is_whole
        coat.colors.append(if part.is_unknown() { [none] } else { part.colors })
      }
      :variable(name, fallback) => {
        is_filled = @add_variable(name, fallback, at, edit coat, edit situation, edit lookups)
        coat.has_more = coat.has_more or not is_filled
        is_whole = is_whole and is_filled
      }
    }
  }

  is_whole
}

fn is_idle(word: Str) -> Bool { unset_words.has(word) or word.bytes.any(it => it.is_digit()) }

fn Filler.add_variable(
  edit self,
  name: Str,
  fallback: [Term],
  at: Int,
  edit coat: Coat,
  edit situation: Situation,
  edit lookups: Lookups,
) -> Bool fails TooDeep | TooMany {
  @count += 1
  if @count > most_variables { fail TooMany {} }

  value = definition(@elements, @cascade, name, at, edit situation)
  lookup = (Text(name), value?.element)
  lookups.add((name, value is some(found) and found.element < @page_start))
  if not @open.has(lookup) {
    (terms, element) = match take value {
      some(found) => (found.terms, found.element)
      none => (@undefined(name, fallback), at)
    }

    var filled = copy coat
    @open.push(lookup)
    is_whole = @add(terms, element, edit filled, edit situation, edit lookups)
    _ = @open.pop()
    if is_whole {
      coat = filled
      return true
    }
  }

  not fallback.is_empty() and @add(fallback, at, edit coat, edit situation, edit lookups)
}

// What a variable stands for where nothing sets it.
fn Filler.undefined(self, name: Str, fallback: [Term]) -> List<Term> {
  if @cascade.registered.get(name) is some(initial) and not initial.is_empty() { return initial }
  if fallback.is_empty() { @cascade.stand_in(name) } else { fallback }
}
