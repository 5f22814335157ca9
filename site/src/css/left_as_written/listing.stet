// The colors that are left as written, for the page to list.
import ../notation { has_channels }
import ../tokens { Token, call_end, function_name }
import ../values { Term, colors_in }
import ./reasons { Reason, why_unread }

pub data LeftAsWritten { text: Text, key start: Int, line: Int, reason: Reason }

// `terms` are what the value was read as. The colors are in the order of the source.
pub fn list_left_as_written(value: [Token], terms: [Term], source: Str) -> List<LeftAsWritten> {
  found = colors_in(terms)
  var listed = found.filter_map(it => LeftAsWritten {
    text: it.text,
    start: it.start,
    line: it.line,
    reason: try it.left_for,
  })

  var done = 0
  for at, token in value {
    if at < done or not has_channels(function_name(token)) { continue }
    call = value[at..call_end(value, at) else break]
    (start, end) = (token.start, call[call.size - 1].end())

    // A color that's made from another, as in `rgb(from red r g b)`, follows that one.
    if found.any(it => start <= it.start < end) { continue }
    reason = why_unread(call[1..]) else continue
    listed.push(LeftAsWritten { text: source[start..end], start, line: token.line, reason })
    done = at + call.size
  }

  listed.sorted_by(it => it.start)
}
