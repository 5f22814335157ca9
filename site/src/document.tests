test "an edit keeps the line endings of a file that mixes them" {
  document = Document { source: "/* Base */\r\n/* Ours */\na \{ color: tan }\r\n" }
  expect document.edited("/* Base */\n/* Ours */\na \{ color: red }\n").source
    == "/* Base */\r\n/* Ours */\na \{ color: red }\r\n"
}

table Ending | text: Str {
  unix       | "\n"
  windows    | "\r\n"
  old_mac    | "\r"
}

type Fate = kept | changed | removed | followed

test "each line that isn't edited keeps its ending, and the text is as it was typed" (
  lines: List<(Ending, Fate)>,
) {
  var source = "", typed = ""
  for i, (ending, fate) in lines {
    source.add("<{i}>{ending.text}")
    typed.add(match fate {
      :kept => "<{i}>\n"
      :changed => "changed\n"
      :removed => ""
      :followed => "<{i}>\nadded\n"
    })
  }

  edited = Document { source: source + "end" }.edited(typed + "end").source
  expect edited.replace("\r\n", "\n").replace("\r", "\n") == typed + "end"
  for i, (ending, fate) in lines {
    if fate is :kept | :followed {
      expect edited.cut_text("<{i}>{ending.text}").1 is some(rest) and not rest.starts_with("\n")
    }
  }
}
