// Reads a stylesheet's structure: which declarations there are, and what each applies to.
import ./layers { Layer, Layers }
import ./painting/situations { Condition }
import ./selectors/selectors { Specificity, is_known_everywhere }
import ./selectors/steps { is_pseudo_element, read_steps }
import ./tokens { Token, joined, split_at_commas, tokenize }

// One selector, under conditions such as "@media print". Nested selectors are written out in full.
pub data Scope {
  selector: Text,
  conditions: List<Condition> = [],
  specificity: Specificity = Specificity {},
  // Its lists stand for too many selectors to write out.
  is_too_complex: Bool = false,
}

pub data Declaration { property: Text, value: [Token], is_important: Bool }

// A block such as @font-face or @property has no scopes. The second `registers` a variable.
pub data Rule {
  scopes: List<Scope>,
  layer: Layer,
  registers: Text?,
  declarations: List<Declaration>,
}

pub fn Scope.label(self) -> Text {
  "{@selector} {@conditions.filter_map(condition => condition.label()).join(" ")}".trim()
}

pub fn is_variable(property: Str) -> Bool { property.starts_with("--") }

type Selector { text: Text, specificity: Specificity }

type Block {
  selectors: List<Selector> = [],
  conditions: List<Condition> = [],
  layer: Layer = Layer {},
}

// Declarations that follow a nested block become a rule of their own, to keep the source's order.
pub fn read_rules(tokens: [Token]) -> List<Rule> {
  var rules = List<Rule>(), declarations = List<Declaration>()
  var block = Block {}, outer = List<Block>(), layers = Layers(), start = 0
  var follows_stray = false
  while start <= tokens.size {
    end = statement_end(tokens, start)
    (statement, ending) = (tokens[start..end], tokens.get(end)?.text else "}")
    start = end + 1

    if ending != `{` and not outer.is_empty() and read_declaration(statement) is some(found) {
      declarations.push(found)
    }

    if ending != ";" and not declarations.is_empty() {
      rules.push(Rule {
        scopes: block.scopes(),
        layer: copy block.layer,
        registers: block.registered_variable(),
        declarations: replace(edit declarations, []),
      })
    }

    named = layer_names(statement).map(name => layers.enter(block.layer, name))
    if ending == `{` {
      inner = if named is [layer] { Block { ..copy block, layer } } else { block.nested(statement) }
      outer.push(replace(edit block, inner))
      if follows_stray { block.conditions.push(:selectors_known(tokens[end].start)) }
    }

    // A browser takes a stray semicolon or brace for part of the next rule's selector.
    is_at_rule = statement.first()?.text.starts_with("@") == true
    follows_stray = outer.is_empty() and (follows_stray or not is_at_rule)
    if ending == "}" { block = outer.pop() else Block {} }
  }

  rules
}

// The position of the next brace or semicolon. A bracket that's left open doesn't hide a brace.
pub fn statement_end(tokens: [Token], start: Int) -> Int {
  var depth = 0
  for at in start..tokens.size {
    token = tokens[at]
    depth += token.nesting()
    if token.is_sign(`{`) or token.is_sign("}") or (depth <= 0 and token.is_sign(";")) { return at }
  }

  tokens.size
}

fn read_declaration(statement: [Token]) -> Declaration? {
  [name, colon, ..] = statement else return none
  if name.kind is not :word or not colon.is_sign(":") { return none }

  size = statement.size
  is_important =
    statement[size - 2].is_sign("!") and statement[size - 1].text.equals_no_case_ascii("important")
  Declaration {
    property: if is_variable(name.text) { name.text } else { name.text.lower_ascii() },
    value: statement[2..if is_important { size - 2 } else { size }],
    is_important,
  }
}

// The layers that are named by `@layer a, b` or by `@import "x" layer(a)`.
fn layer_names(statement: [Token]) -> List<Text> {
  first = statement.first() else return []
  if first.text.equals_no_case_ascii("@layer") {
    return split_at_commas(statement[1..]).map(joined)
  }

  if not first.text.equals_no_case_ascii("@import") { return [] }
  at = statement.find_where(token => token.text.equals_no_case_ascii("layer(")) else return []
  [joined(statement[at + 1..]).cut(')').0.trim()]
}

fn Block.scopes(self) -> List<Scope> {
  @selectors.map(it => Scope {
    selector: it.text,
    conditions: @conditions,
    specificity: it.specificity,
  })
}

fn Block.registered_variable(self) -> Text? {
  some(:at_rule(heading)) = @conditions.last() else return none
  (keyword, name) = heading.cut(' ')
  if keyword.equals_no_case_ascii("@property") { Text(try name) } else { none }
}

// Nested lists of selectors multiply. Past this many, a block's own list stands for them.
const max_selectors = 1000

fn Block.nested(self, prelude: [Token]) -> Block {
  heading = joined(prelude)
  if heading.starts_with("@") {
    return Block { ..self, conditions: @conditions + [Condition.at_rule(heading)] }
  }

  weight = @nesting_weight()
  own = split_at_commas(prelude)
    .map(with_spaced_combinators)
    .map(text => Selector { text, specificity: Specificity(text, weight) })
  selectors = if @selectors.is_empty() or @selectors.size * own.size > max_selectors {
    copy own
  } else {
    @selectors.flat_map(parent => own.map(child => Selector {
      text: within(parent.text, child.text),
      specificity: child.specificity,
    }))
  }

  // One selector that a browser doesn't know makes it drop the others too.
  var conditions = @conditions
  if own.size > 1 and not own.all(it => is_known_everywhere(it.text)) {
    conditions.push(:selectors_known(prelude[0].start))
  }

  Block { ..self, selectors, conditions }
}

// "&" weighs as much as the heaviest of the block's selectors, whichever of them matches. As in
// `:is()`, a pseudo-element's is passed over.
fn Block.nesting_weight(self) -> Specificity {
  elements = @selectors.filter(it => not has_pseudo_element(it.text))
  weights = (if elements.is_empty() { @selectors } else { elements }).map(it => it.specificity)
  Specificity {
    most: weights.map(it => it.most).max() else 0,
    least: weights.map(it => it.least).max() else 0,
  }
}

fn has_pseudo_element(selector: Str) -> Bool {
  read_steps(selector, joined).any(step => step.demands.any(it => is_pseudo_element(it)))
}

// "a>b" and "a > b" are the same selector.
fn with_spaced_combinators(tokens: [Token]) -> Text {
  var parts = List<Text>(), start = 0, depth = 0
  for at, token in tokens {
    depth += token.nesting()
    if depth == 0 and token.text is ">" | "+" | "~" {
      parts.push("{joined(tokens[start..at])} {token.text}")
      start = at + 1
    }
  }

  parts.push(joined(tokens[start..]))
  parts.join(" ").trim()
}

// A selector such as ":is(&:hover, &:focus)" doubles at each level. So a parent that's longer than
// this takes the place of just the first "&".
const max_repeated_size = 1000

fn within(parent: Str, child: Str) -> Text {
  var marks = tokenize(child).filter(token => token.is_sign("&"))
  if marks.is_empty() { return "{parent} {child}" }
  if parent.size > max_repeated_size { marks.truncate(1) }

  var selector = Text(child)
  for mark in reverse marks {
    selector = "{selector[..mark.start]}{parent}{selector[mark.end()..]}"
  }

  selector
}
