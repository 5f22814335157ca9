// Splits CSS into tokens, passing over whitespace and comments. Like a browser, it accepts
// anything.

// A `word` is a name, a `#hash` or an `@rule`. A `number` includes its unit, and a `function` its
// parenthesis.
pub type Kind = word | number | function | url | string | sign

pub data Token { kind: Kind, text: Str, start: Size, line: Int }

pub fn Token.end(self) -> Int { @start + @text.size }

pub fn Token.is_sign(self, sign: Str) -> Bool { @kind is :sign and @text == sign }

// It's in lower case, and is none if the token isn't a number.
pub fn Token.unit(self) -> Text? { @text[try number_end(@text.bytes, 0)..].lower_ascii() }

// This is 1 for a token that opens round or square brackets, and -1 for one that closes them.
pub fn Token.nesting(self) -> Int {
  if @kind is :function or @is_sign("(") or @is_sign("[") { return 1 }
  if @is_sign(")") or @is_sign("]") { -1 } else { 0 }
}

pub const byte_order_mark = "\u{feff}"

pub fn tokenize(source: Str) -> List<Token> {
  var tokens = List<Token>(), line = 1
  var start = if source.starts_with(byte_order_mark) { byte_order_mark.size } else { 0 }
  while start < source.size {
    (kind, end) = next(source.bytes, start)
    text = source[start..end]
    if kind is some(found) { tokens.push(Token { kind: found, text, start, line }) }
    line += text.count("\n")
    start = end
  }

  tokens
}

// Returns the kind of token at `start`, which is none for a space or a comment, and where it ends.
fn next(source: [u8], start: Int) -> (Kind?, Int) {
  first = source[start]
  if first.is_space() { return (none, start + 1) }
  if first == '/' and source.get(start + 1) == '*' { return (none, comment_end(source, start + 2)) }
  if first is '"' | '\'' { return (:string, string_end(source, start + 1, first)) }
  if number_end(source, start) is some(unit) {
    return (:number, if source.get(unit) == '%' { unit + 1 } else { word_end(source, unit) })
  }

  if not continues_word(first) and first is not '#' | '@' { return (:sign, start + 1) }

  end = word_end(source, if first is '#' | '@' { start + 1 } else { start })
  if source.get(end) != '(' { return (:word, end) }
  is_bare_url = source[start..end].equals_no_case_ascii("url") and not is_quoted(source, end + 1)
  if is_bare_url { (:url, url_end(source, end)) } else { (:function, end + 1) }
}

pub fn continues_word(byte: u8) -> Bool {
  byte is 'a'..='z' | 'A'..='Z' | '0'..='9' | '-' | '_' | '\\' | 128..=255
}

const spaces = ascii_set(" \t\r\n")

fn is_quoted(source: [u8], from: Int) -> Bool {
  source.get(source.skip(from, spaces)) is some('"' | '\'')
}

// A backslash takes the next character with it.
fn step(source: [u8], at: Int) -> Int {
  if source[at] != '\\' { return at + 1 }
  if source[at..].starts_with("\\\r\n") { at + 3 } else { min(at + 2, source.size) }
}

fn word_end(source: [u8], from: Int) -> Int {
  var at = from
  while at < source.size and continues_word(source[at]) { at = step(source, at) }
  at
}

const digits = ascii_set("0123456789")

// Where the digits end, if there's a number at `start`.
fn number_end(source: [u8], start: Int) -> Int? {
  first = if source[start] is '+' | '-' { start + 1 } else { start }
  point = source.skip(first, digits)
  if source[point..] is ['.', '0'..='9', ..] { return source.skip(point + 1, digits) }
  if point > first { point } else { none }
}

fn comment_end(source: [u8], from: Int) -> Int {
  length = source[from..].find_bytes("*/") else return source.size
  from + length + 2
}

// A string that's left open ends with its line.
fn string_end(source: [u8], from: Int, quote: u8) -> Int {
  var at = from
  while at < source.size and source[at] != quote and source[at] != '\n' { at = step(source, at) }
  min(at + 1, source.size)
}

fn url_end(source: [u8], from: Int) -> Int {
  var at = from
  while at < source.size and source[at] != ')' { at = step(source, at) }
  min(at + 1, source.size)
}

// It's in lower case, and is empty if the token doesn't open a call.
pub fn function_name(token: Token) -> Text {
  if token.kind is :function { token.text.trim_suffix("(").lower_ascii() } else { "" }
}

// The position just past the parenthesis that closes a function.
pub fn call_end(tokens: [Token], start: Int) -> Int? {
  var depth = 0
  for at in start..tokens.size {
    depth += tokens[at].nesting()
    if depth == 0 { return at + 1 }
  }

  none
}

// Splits at the commas that aren't inside brackets.
pub fn split_at_commas(tokens: [Token]) -> List<[Token]> {
  var parts = List<[Token]>(), start = 0, depth = 0
  for at, token in tokens {
    depth += token.nesting()
    if depth == 0 and token.is_sign(",") {
      parts.push(tokens[start..at])
      start = at + 1
    }
  }

  parts.push(tokens[start..])
  parts
}

// The tokens' text, with one space wherever they were apart.
pub fn joined(tokens: [Token]) -> Text {
  var text = ""
  for at, token in tokens {
    if at > 0 and tokens[at - 1].end() < token.start { text.add(" ") }
    text.add(token.text)
  }

  text
}
