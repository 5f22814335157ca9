// The stylesheet as it was given.
import diff
import json { Json }

pub data Document { name: Text = "", source: Text = "" }
pub Document is Json

pub fn Document.edited(self, text: Str) -> Document {
  Document {
    name: if @name.is_empty() { "styles.css" } else { @name },
    source: if @source.has('\r') { with_endings_of(@source, text) } else { text },
  }
}

// A text field turns every line ending into "\n". So each old line gets its own back, and a new one
// gets that of the line that it replaces or follows.
fn with_endings_of(original: Str, text: Str) -> Text {
  (old_lines, endings) = split_lines(original)
  lines = split_lines(text).0
  var restored = "", ending = endings[0]
  for change in diff.items(old_lines, lines) {
    if change is :same(at, _) | :removed(at) and at < endings.size { ending = endings[at] }
    if change is :same(_, at) | :added(at) {
      restored.add(lines[at])
      if at < lines.size - 1 { restored.add(ending) }
    }
  }

  restored
}

// Returns the lines, and the endings between them.
fn split_lines(text: Str) -> (List<Str>, List<Str>) {
  var lines = List<Str>(), endings = List<Str>(), rest = text
  while rest.bytes.find_where(byte => byte is '\r' | '\n') is some(at) {
    next = if rest[at..].starts_with("\r\n") { at + 2 } else { at + 1 }
    lines.push(rest[..at])
    endings.push(rest[at..next])
    rest = rest[next..]
  }

  (lines + [rest], endings)
}

// "theme.css" becomes "theme.named.css", so that a download doesn't replace the original.
pub fn Document.renamed(self, ending: Str) -> Text { "{@name.trim_suffix(".css")}.{ending}" }
