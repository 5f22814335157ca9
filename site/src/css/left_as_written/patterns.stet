// Matches tokens against a grammar that's written much as CSS's own specifications write it.
//
// `a b` is one after the other, `a | b` is either, and `a || b` is one or both, in any order.
// `[ a b ]` is a group. `a?` may be left out, `a*` may also repeat, and `a#` is a list with commas.
// `<name>` is another rule or a Leaf, and any other word stands for that token, in either case.
import ../notation { color_spelled }
import ../tokens { Token, call_end, joined }

type Leaf =
  | plain_color
  | string
  | bare_url
  | number
  | percentage
  | distance
  | angle
  // This takes no token, and only asks that the next one isn't negative.
  | unsigned

type Pattern =
  | token(Text)
  | leaf(Leaf)
  | rule(Text)
  | sequence(List<Pattern>)
  | one_of(List<Pattern>)
  | some_of(List<Pattern>)
  | repeated(Pattern)

fn Pattern.new(notation: Str) -> Pattern {
  if split(notation, " | ") is some(parts) { return :one_of(parts) }
  if split(notation, " || ") is some(parts) { return :some_of(parts) }
  if split(notation, " ") is some(parts) { return :sequence(parts) }
  if notation.size == 1 { return :token(notation) }

  rest = notation[..notation.size - 1]
  match notation[rest.size] {
    '?' => :one_of([:sequence([]), Pattern(rest)])
    '*' => :repeated(Pattern(rest))
    '#' => Pattern("{rest} [ , {rest} ]*")
    ']' => Pattern(rest[1..].trim())
    '>' => if Leaf.from_name(rest[1..]) is some(leaf) { :leaf(leaf) } else { :rule(notation) }
    else => :token(notation)
  }
}

// Returns none if there's no separator outside square brackets.
fn split(notation: Str, separator: Str) -> List<Pattern>? {
  var parts = List<Pattern>(), start = 0, depth = 0
  for at, byte in notation.bytes {
    if byte == '[' { depth += 1 }
    if byte == ']' { depth -= 1 }
    if depth == 0 and notation[at..].starts_with(separator) {
      parts.push(Pattern(notation[start..at]))
      start = at + separator.size
    }
  }

  if parts.is_empty() { none } else { parts + [Pattern(notation[start..])] }
}

pub type Grammar { rules: Map<Text, Pattern> }

// Each rule is written as `names = pattern;`.
pub fn Grammar.new(text: Str) -> Grammar {
  var rules = Map<Text, Pattern>()
  for rule in text.trim().trim_suffix(";").split(';') {
    (names, some(notation)) = rule.cut('=') else panic("a rule has no pattern")
    for name in names.words() { rules[name] = Pattern(notation.words().list().join(" ")) }
  }

  Grammar { rules }
}

pub fn Grammar.has(self, rule: Str) -> Bool { @rules.has(rule) }

pub fn Grammar.matches(self, rule: Str, tokens: [Token]) -> Bool {
  @ends(@rules[rule], tokens, 0).has(tokens.size) catch TooDeep(_) { false }
}

// Every position at which a match from `at` could end.
fn Grammar.ends(self, pattern: Pattern, tokens: [Token], at: Int) -> List<Int> fails TooDeep {
  max_depth 100

  match pattern {
    :token(text) => if tokens.get(at)?.text.equals_no_case_ascii(text) == true {
      [at + 1]
    } else {
      []
    }
    :leaf(leaf) => if leaf.end(tokens, at) is some(end) { [end] } else { [] }
    :rule(name) => @ends(@rules[name], tokens, at)
    :one_of(parts) => distinct(parts.flat_map(part => @ends(part, tokens, at)))
    :some_of(parts) => @ends_in_any_order(parts, [], tokens, at)
    :sequence(parts) => {
      var ends: List<Int> = [at]
      for part in parts {
        ends = distinct(ends.flat_map(end => @ends(part, tokens, end)))
      }

      ends
    }
    :repeated(part) => {
      var ends = Set.of([at]), tried = 0
      while tried < ends.size {
        for end in @ends(part, tokens, ends.key_at(tried)) { ends.add(end) }
        tried += 1
      }

      ends.into_list()
    }
  }
}

fn Grammar.ends_in_any_order(
  self,
  parts: [Pattern],
  used: [Int],
  tokens: [Token],
  at: Int,
) -> List<Int> fails TooDeep {
  max_depth 100

  var ends = List<Int>()
  for i, part in parts {
    if used.has(i) { continue }
    for end in @ends(part, tokens, at) {
      ends.push(end)
      ends.append(@ends_in_any_order(parts, used + [i], tokens, end))
    }
  }

  distinct(ends)
}

fn distinct(take ends: List<Int>) -> List<Int> {
  if ends.size < 2 { ends } else { Set.of(ends).into_list() }
}

const length_units = [
  "px", "em", "rem", "ex", "ch", "lh", "rlh", "pt", "pc", "in", "cm", "mm", "vw", "vh", "vmin",
  "vmax", "dvw", "dvh", "svw", "svh", "lvw", "lvh", "cqw", "cqh", "cqi", "cqb",
]

fn Leaf.end(self, tokens: [Token], at: Int) -> Int? {
  token = try tokens.get(at)
  end = if self is :plain_color and token.kind is :function {
    try call_end(tokens, at)
  } else {
    at + 1
  }

  is_match = match self {
    :plain_color => color_spelled(joined(tokens[at..end])) is not none
    :string => token.kind is :string
    :bare_url => token.kind is :url and is_well_formed(token.text)
    :number => token.unit() is some("")
    :percentage => token.unit() is some("%")
    :distance => token.unit() is some(unit) and length_units.has(unit)
    :angle => token.unit() is some("deg" | "grad" | "rad" | "turn")
    :unsigned => return if token.text.starts_with("-") { none } else { at }
  }

  if is_match { end } else { none }
}

const needs_quotes = ascii_set(" \t\r\n\"'(")

fn is_well_formed(bare_url: Str) -> Bool {
  bare_url["url(".size..].trim_suffix(")").trim().bytes.find_in(needs_quotes) is none
}
