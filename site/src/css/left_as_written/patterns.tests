import ../tokens { tokenize }

fn matches(notation: Str, value: Str) -> Bool {
  Grammar("it = {notation};").matches("it", tokenize(value))
}

test matches {
  "a b | c", "A b"                    => true
  "a b | c", "a c"                    => false
  "a || b c || d", "d b c"            => true
  "a || b c || d", "d a d"            => false
  "a || b", ""                        => false
  "a? [ a b ]* a", "a b a b a"        => true
  "f( a# )", "f(a,a)"                 => true
  "f( a# )", "f(a,)"                  => false
  "<number> <angle>", "+1 -1.5turn"   => true
  "<percentage> <distance>", "2%.5EM" => true
  "<unsigned> <distance>", "-.5px"    => false
  "<bare_url>", "url( a.png )"        => true
  "<bare_url>", "url(my picture.png)" => false
}
