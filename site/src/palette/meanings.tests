fn guesses(source: Str) -> List<Text> {
  guess_meanings(Sheet(source)).map((color, meanings) => "{color} {meanings_text(meanings)}")
}

expect guesses(`.Alert-Danger { color: red } :root { --ok-text: green }`)
  == ["#ff0000 error", "#008000 success"]

expect guesses(`input:invalid { color: red }`) == ["#ff0000 error"]
expect guesses(`.terror, .book { color: red }`) == []
expect guesses(`.error { color: white }`) == []
expect guesses(`.success { color: navy } .error { color: navy }`) == ["#000080 error and success"]

test "a selector that rules out errors doesn't make its color an error" {
  expect guesses(
    `.success, input:not(:invalid) { color: green } .btn:not(.btn-danger) { color: blue }`
  ) == ["#008000 success"]
}

test "what a selector rules out never changes the guess" {
  (selector, rest) = (each("a", ".ok", ":is(a, .warn)"), each("", " b", ".info", ", .error"))
  ruled_out = each(":not(.error)", ":NOT(:is(a), :valid)", ":not(.warn):not(:has(.info))")
  expect guesses("{selector}{ruled_out}{rest} \{ color: red }")
    == guesses("{selector}{rest} \{ color: red }")
}
