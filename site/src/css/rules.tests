import ./tokens { tokenize }

fn outline(source: Str) -> List<Text> {
  read_rules(tokenize(source)).map(rule => {
    declarations = rule.declarations.map(it => "{it.property}={joined(it.value)}")
    "{rule.scopes.map(scope => scope.label()).join(" | ")}: {declarations.join(", ")}"
  })
}

expect outline(`a, :is(b, i) { COLOR: red ! Important; --Gap: 1px  2px }`)
  == ["a | :is(b, i): color=red, --Gap=1px 2px"]

expect outline(`@layer base { @media print { a:hover { top: 0 } } }`)
  == ["a:hover @media print: top=0"]

expect outline(`@font-face { src: none }`) == [": src=none"]

test "nested rules are written out, in the order of the source" {
  expect outline(`a, b { top: 0; &:hover { top: 1 } i { top: 2 } top: 3 }`)
    == ["a | b: top=0", "a:hover | b:hover: top=1", "a i | b i: top=2", "a | b: top=3"]
}

test "each & stands for the parent, until that gets very long" {
  expect outline(`a { :is(&:hover, &[b="&"]) { top: 0 } }`) == [`:is(a:hover, a[b="&"]): top=0`]
  expect outline(`a { ` + `& + & { `.repeat(60) + "top: 0")[0].size < 5000
}

test "punctuation in a comment, a string, an address or an escape isn't structure" {
  expect outline(`a { /* } x: y; */ top: 0 }`) == ["a: top=0"]
  expect outline(`a { content: "};\"{"; top: 0 }`) == [`a: content="};\"{", top=0`]
  expect outline(`a { src: url(data:a;b}/*); top: 0 }`) == [`a: src=url(data:a;b}/*), top=0`]
  expect outline(`.a\{ { top: 0 }`) == [`.a\{: top=0`]
}

test "a broken stylesheet is read as far as it makes sense" {
  expect outline(`} a { nonsense; top: 0`) == ["a: top=0"]
  expect outline(`a { top: calc(1 } b { top: 0 }`) == ["a: top=calc(1", "b: top=0"]
}

test "any text can be read" (source: Text) { expect outline(source).size <= source.size }

// The weight of each of the last rule's selectors.
fn weights(source: Str) -> Text {
  rule = read_rules(tokenize(source)).last() else panic("there's no rule")
  rule.scopes.map(it => "{it.specificity.most}").join(" ")
}

test weights {
  `#x, a { top: 0 }`                  => "1000000 1"
  `#x, a { & { top: 0 } }`            => "1000000 1000000"
  `.x, a { b, & + & { top: 0 } }`     => "1001 2000 1001 2000"
  `.x, a { b { &.y { top: 0 } } }`    => "2001 2001"
  `.x, a { :where(&) b { top: 0 } }`  => "1 1"
  `.x, a { @media print { top: 0 } }` => "1000 1"
  `#x::after, a { & { top: 0 } }`     => "1 1"
}

expect weights(`#x { ` + `& + & { `.repeat(70) + "top: 0") == "1000000000"
