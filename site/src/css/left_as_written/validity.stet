// Which declarations a browser is known to accept.
//
// A browser skips a declaration that it can't parse, and so uses the one before it. But one with a
// variable in it is never skipped, and resets the property instead. So only those that are known
// to be accepted may be given a variable. The grammar can safely leave out some valid CSS, and
// patterns.stet explains its notation.
import ../rules { Declaration, is_variable }
import ../tokens { Token }
import ./patterns { Grammar }

const grammar_text: Str = embed "grammar.txt"
const grammar = Grammar(grammar_text)

pub fn is_accepted(declaration: Declaration) -> Bool {
  value = declaration.value
  if is_variable(declaration.property) or has_substitution(value) { return true }

  // The likes of `revert-layer` are left out, since they too can uncover an earlier declaration.
  if value is [word] and word.text.lower_ascii() is "inherit" | "unset" { return true }

  property = without_prefix(declaration.property)
  if grammar.has(property) { return grammar.matches(property, value) }
  property.ends_with("color") and grammar.matches("<color>", value)
}

// A browser can't judge a value until it has filled these in.
fn has_substitution(value: [Token]) -> Bool {
  for at, token in value {
    if token.text.equals_no_case_ascii("var(") {
      return value.get(at + 1) is some(name) and is_variable(name.text)
    }
  }

  value.any(token => ["env(", "if("].any(it => token.text.equals_no_case_ascii(it)))
}

// "-webkit-box-shadow" takes what "box-shadow" does.
fn without_prefix(property: Str) -> Str { property.strip_prefix("-")?.cut('-').1 else property }
