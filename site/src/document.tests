test "an edit keeps the line endings of a file that mixes them" {
  document = Document { source: "/* Base */\r\n/* Ours */\na \{ color: tan }\r\n" }
  expect document.edited("/* Base */\n/* Ours */\na \{ color: red }\n").source
    == "/* Base */\r\n/* Ours */\na \{ color: red }\r\n"
}
