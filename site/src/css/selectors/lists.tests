fn spelled(selector: Str) -> Text {
  spell_out(Scope { selector, specificity: Specificity(selector, Specificity {}) })
    .map(scope => scope.selector)
    .join(", ")
}

test spelled {
  "*.A > b"                       => "*.A > b"
  ":is(h1, h2)"                   => "h1, h2"
  ".a:WHERE(h1, .b)::after"       => "h1.a::after, .a.b::after"
  ":is(a, b) > :is(i, :where(u))" => "a > i, a > u, b > i, b > u"
  ".x:where(.dark, .dark *)"      => ".x.dark, .dark .x"
  ".a :is(.b p)"                  => ".a .b p, .b .a p, .a.b p"
  ".a > :is(.b + p)"              => ".a > .b + p"
  "a:is(a, b)"                    => "a"
  "a:is(b)"                       => "a:is(b)"
  ":is(a, , > b, i >)"            => "a"
  "p:not(:is(.a, .b))"            => "p:not(.a):not(.b)"
  "a:has(> :is(b, i))"            => "a:has(> b), a:has(> i)"
  "a:has(> :is(b i))"             => "a:has(> :is(b i))"
  "::slotted(:is(a, b))"          => "::slotted(a), ::slotted(b)"
  ":nth-child(2 of :is(a, b))"    => ":nth-child(2 of :is(a, b))"
  `[title=":is(a, b)"]`           => `[title=":is(a, b)"]`
}

test "lists are written out up to a thousand selectors" {
  digits = ":is(.a, .b, .c, .d, .e, .f, .g, .h, .i, .j) "
  expect spell_out(Scope { selector: digits.repeat(3) }).size == 1000
  expect spell_out(Scope { selector: digits.repeat(3) + ":is(a, b)" }) is [only]
    and only.is_too_complex
}

test "a selector that would take too long is given up on" {
  selector = each(
    ":is(a, b) ".repeat(60),
    "{":is(".repeat(200)}a{")".repeat(200)}",
    "p > {".a ~ ".repeat(30)}:is(q > {".b ~ ".repeat(30)}i)",
  )
  expect spell_out(Scope { selector }) is [only] and only.is_too_complex
}

const scraps = [
  ":is(", ":where(", ":not(", ":has(", ")", ",", " ", ">", "+", "a", ".", ":", "[", "é",
]

test "a broken selector still has a scope" (picks: List<u8>) {
  selector = picks.map(pick => scraps[Int(pick) % scraps.size]).join("")
  expect not spell_out(Scope { selector }).is_empty()
}
