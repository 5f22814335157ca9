fn specificity(selector: Str) -> Int { Specificity(selector, Specificity {}).most }

test specificity {
  "*"                                     => 0
  "ul > li"                               => 2
  ":root"                                 => 1000
  "html.dark"                             => 1001
  `#top a[href="#b.c"]:nth-child(2n + 1)` => 1002001
  ":where(.dark, #a) p"                   => 1
  ":is(p, .a .b):not(#c)"                 => 1002000
  ":host(:is(.a, #b))"                    => 1001000
  "a:is(.b"                               => 1
}

expect Specificity(":is(p, .a:NOT(.b), #c:hovr, #d::after)", Specificity {}).least == 2000
