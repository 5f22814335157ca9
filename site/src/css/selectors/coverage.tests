fn is_covered(wide: Str, narrow: Str) -> Bool { Coverage([wide]).with_wider(narrow).has(wide) }

test is_covered {
  ".btn", ".nav a.btn:hover" => true
  ".btn", ".btn a"           => false
  ".btn", ".Btn"             => false
  "a.b", "a"                 => false
  "*", "a"                   => true
  "", "a"                    => false
  "a", "a:after"             => false
  "::AFTER", "a:after"       => true
  "a c", "a > b + c"         => true
  "a c", "a + b c"           => false
  "a > b c", "a > b b c"     => true
  "a > c", "a c"             => false
  "a > c", "a > b + c"       => true
  "a ~ c", "a + b + c"       => true
  "a + c", "a + b + c"       => false
  "[A=b]", "[a='b']"         => true
  "[a=b]", "[a=B]"           => false
  ".a", ":not(.a)"           => false
}

test "any two selectors can be compared" (wide: Text, narrow: Text) {
  expect Coverage([wide]).with_wider(narrow)[0] == narrow
}
