// What the boxes of a nest paint, under one theme.
import ../painting/cascade { Cascade, background_properties }
import ../painting/shades { Shade }
import ../painting/situations { Situation }
import ../values { Term }
import ./coats { Coat, Lookups, blank_page, fill_in }
import ./nests { Nest }
import ./themes { Theme }

// `setters` has the selectors that set each box's variables.
pub type Scene { cascade: read Cascade, pub readonly nest: read Nest, setters: List<List<Text>> }

pub fn Scene.new(cascade: Cascade, nest: Nest, theme: Theme) -> Scene {
  var setters = nest.boxes.map(box => box.filter(it => cascade.sets_variables(it)))

  // In ".dark pre", the outermost box is likely a theme of the page, unless it has a background.
  is_in_theme = nest.page_start > 1
    and not cascade.sets_any(nest.boxes[nest.page_start - 1], background_properties)
  outermost = if is_in_theme { copy setters[nest.page_start - 1] } else { [] }
  for at, edit box in setters {
    if at >= nest.page_start { box.extend(outermost) }
    if at >= nest.page_start or theme.is_on_boxes { box.extend(theme.selectors) }
  }

  Scene { cascade, nest, setters }
}

// What some terms paint on the box at a position.
pub fn Scene.fill_in(
  self,
  terms: [Term],
  at: Int,
  edit situation: Situation,
  edit lookups: Lookups,
) -> Coat {
  fill_in(terms, @cascade, @setters, @nest.page_start, at, edit situation, edit lookups)
}

pub fn Scene.coat(
  self,
  at: Int,
  property: Str,
  edit situation: Situation,
  edit lookups: Lookups,
) -> Coat? {
  @fill_in(try @terms(at, property, edit situation), at, edit situation, edit lookups)
}

fn Scene.terms(self, at: Int, property: Str, edit situation: Situation) -> List<Term>? {
  box = @nest.boxes[at]
  if @cascade.value(box, property, edit situation) is some(terms) { return terms }

  // A box whose only value is the likes of `color-mix()` isn't taken for one that has none.
  if @cascade.may_drop(box, property) { [:calculated([])] } else { none }
}

// It's none if no rule gives the box a background.
pub fn Scene.background(self, at: Int, edit situation: Situation, edit lookups: Lookups) -> Coat? {
  colors = @terms(at, "background-color", edit situation)
  images = @terms(at, "background-image", edit situation)

  // One shorthand usually sets both.
  if colors == images {
    return @fill_in(try colors, at, edit situation, edit lookups)
  }

  color = @fill_in(colors else [], at, edit situation, edit lookups)
  image = @fill_in(images else [], at, edit situation, edit lookups)
  Coat {
    colors: color.colors,
    gradients: image.gradients,
    has_more: color.has_more or image.has_more,
  }
}

// The color of the first box's text, which it may inherit.
pub fn Scene.text(self, edit situation: Situation, edit lookups: Lookups) -> Coat? {
  for at in 0..@nest.boxes.size {
    fill = @coat(at, "-webkit-text-fill-color", edit situation, edit lookups)
    if fill is some(coat) and not coat.inks().is_empty() { return coat }
    color = @coat(at, "color", edit situation, edit lookups) else continue
    if not color.is_clear() { return color }
  }

  none
}

// `box` is the position of the nearest one that has a background, if any has.
pub data Backdrop { shades: List<Shade>, box: Int? }

// What's seen at the box at a position, and through it.
pub fn Scene.backdrop(
  self,
  from: Int,
  edit situation: Situation,
  edit lookups: Lookups,
) -> Backdrop {
  var coats = List<Coat>(), box: Int? = none
  for at in from..@nest.boxes.size {
    coat = @background(at, edit situation, edit lookups) else continue
    if coat.is_clear() { continue }
    if box is none { box = at }
    is_last = coat.hides_all()
    coats.push(coat)
    if is_last { break }
  }

  var shades: List<Shade> = [blank_page]
  for coat in reverse coats { shades = coat.over(shades) }
  Backdrop { shades, box }
}

// How a coat looks over the box at a position.
pub fn Scene.shades(
  self,
  coat: Coat,
  at: Int,
  edit situation: Situation,
  edit lookups: Lookups,
) -> List<Shade> {
  coat.over(if coat.hides_all() { [] } else { @backdrop(at, edit situation, edit lookups).shades })
}
