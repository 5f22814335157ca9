// The boxes that a selector's text says are around its element, and the selectors that it's a state
// of.
import ../selectors/coverage { Coverage, is_too_long }
import ../selectors/page { names_root, role }
import ../selectors/steps { Step, is_pseudo_element, is_tag, read_steps, write_steps }
import ../tokens { joined }

// A box and those around it, nearest first. Each is known by the selectors that style it. From
// `page_start` on they're the body, unless the box is the root, and then the root. Those before
// `own_count` all come from the selector's last step, as ".btn" does from ".btn-primary".
pub data Nest { name: Text, boxes: List<List<Text>>, page_start: Int, own_count: Int = 1 }

// The same, if the element has the shorter names as classes of its own.
pub fn Nest.with_shorter_names(self) -> Nest {
  Nest {
    name: @name,
    boxes: [@boxes[..@own_count].flat_map(box => box)] + @boxes[@own_count..],
    page_start: @page_start - (@own_count - 1),
  }
}

// Many selectors begin alike, so the selectors for each box are looked up once.
pub type Nests {
  coverage: Coverage,
  for_page: Set<Text>,
  found: Map<Text, List<Text>> = Map(),
  pages: Map<Text, List<List<Text>>> = Map(),
}

// `selectors` are those that have rules.
pub fn Nests.new(selectors: [Text]) -> Nests {
  coverage = Coverage(selectors)
  for_page = coverage.selectors_where(steps => role(steps[steps.size - 1]) is not :inner)
  Nests { coverage, for_page: Set.of(for_page) }
}

pub fn Nests.around(edit self, selector: Str) -> Nest {
  if is_too_long(selector) {
    return Nest { name: selector, boxes: [[selector]] + @page([]), page_start: 1 }
  }

  steps = read_steps(selector, joined)
  var boxes = List<List<Text>>(), own_count = 1
  for at, step in reverse steps {
    if at + 1 < steps.size and steps[at + 1].is_sibling() { continue }
    if role(step) is not :inner { break }
    boxes.append(@boxes_of(steps[..at], step))
    if at + 1 == steps.size and not step.demands.any(it => is_pseudo_element(it)) {
      own_count = boxes.size
    }
  }

  page = @page(steps)
  is_root = role(steps[steps.size - 1]) is :root
  Nest {
    name: selector,
    page_start: boxes.size,
    own_count,
    boxes: boxes + page[if is_root { 1 } else { 0 }..],
  }
}

// The box of one step, and then those that only its spelling suggests.
fn Nests.boxes_of(edit self, before: [Step], step: Step) -> List<List<Text>> {
  var boxes: List<List<Text>> = [@styling(before, step)]
  if step.demands.find_where(it => is_pseudo_element(it)) is some(end) and end > 0 {
    element = Step { ..step, demands: step.demands[..end] }
    if role(element) is :inner { boxes.append(@boxes_of(before, element)) }
    return boxes
  }

  for at, demand in reverse step.demands {
    for name in shorter_names(demand) {
      // In ".card-body .card-title", the card is outside them both.
      is_further_out =
        before.any(outer => outer.demands.any(it => it == name or shorter_names(it).has(name)))
      if is_further_out or not @coverage.demands.has(name) { continue }
      all = @styling(before, Step { ..step, demands: step.demands[..at] + [Text(name)] })
      boxes.push(all.filter(it => not boxes.any(box => box.has(it))))
    }
  }

  boxes
}

// For ".card-title__icon", they're ".card-title" and ".card".
fn shorter_names(demand: Str) -> List<Str> {
  if demand[0] is ':' | '[' { return [] }
  var names = List<Str>()
  for end in reverse 2..demand.size {
    if demand[end] is '-' | '_' and demand[end - 1] is not '-' | '_' { names.push(demand[..end]) }
  }

  names
}

fn Nests.styling(edit self, before: [Step], step: Step) -> List<Text> {
  @with_wider(write_steps(before + [step]))
}

fn Nests.with_wider(edit self, selector: Str) -> List<Text> {
  if not @found.has(selector) { @found[selector] = @coverage.with_wider(selector) }
  @found[selector]
}

// The body and the root. In ".dark pre", the first step may be about either of them.
fn Nests.page(edit self, steps: [Step]) -> List<List<Text>> {
  var on_body = "", on_root = ""
  for at, step in steps {
    marks = step.demands.filter(it => not is_tag(it) and not is_pseudo_element(it)).join("")
    may_be_either =
      at == 0 and steps.size > 1 and role(step) is :inner and not step.demands.any(it => is_tag(it))
    if may_be_either or role(step) is :body { on_body.add(marks) }
    if may_be_either or role(step) is :root { on_root.add(marks) }
  }

  root = "html:root:host{on_root}"
  body = "{root} > body{on_body}"
  if not @pages.has(body) {
    @pages[body] =
      [body, root].map(it => @coverage.with_wider(it).filter(own => @for_page.has(own)))
  }

  @pages[body]
}

// The selector without each of its pseudo-classes, classes and attributes in turn. One that makes
// the page a theme, as in "body.dark", stays.
pub fn Nests.bases(self, selector: Str, is_theme: fn(Str) -> Bool) -> List<Text> {
  if is_too_long(selector) { return [] }

  steps = read_steps(selector, joined)
  var bases = List<Text>()
  for at, step in steps {
    if role(step) is not :inner and (is_theme(selector) or is_theme(write_steps(steps[..at + 1]))) {
      continue
    }

    for position, demand in step.demands {
      if demand[0] is not '.' | '[' | ':' or is_pseudo_element(demand) or names_root(demand) {
        continue
      }

      demands = step.demands[..position] + step.demands[position + 1..]
      base = write_steps(steps[..at] + [Step { ..step, demands }] + steps[at + 1..])

      // ".tab:hover" isn't a state of ":hover", unless that has rules too.
      has_rules = @coverage.has(base) or @coverage.has(demands.join(""))
      if position > 0 or (has_rules and not demands.is_empty()) { bases.push(base) }
    }
  }

  bases
}
