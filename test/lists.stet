// Has Chromium judge stylesheets whose selectors have lists in `:is()` and `:where()`, or are
// nested in one.
import ./drawn { Family }
import ./judge { Standard, passes }
import ./tally { exit_code }

// Each of these styles the element by way of a selector that's no wider than the earlier ones'.
const narrowing: List<Text> = [
  ":where(*)",
  ".a",
  ":is(.b, .a)",
  ":WHERE(.a, #z)",
  "p.a",
  ":is(h1, p).a",
  ".a:where(h1, :is(p, #z))",
  "body p.a",
  ":is(nav, body) :where(p, h1):is(.a, .b)",
  "p.a[lang=en]:is(nav *, body *)",
  "body div p.a[lang=en]",
  "body :is(div p, #z).a[lang=en]",
  "div :where(body p.a[lang=en])",
  "div > :is(body hr + p).a[lang=en]",
  "body > div > hr + p.a[lang=en]",
]

// These seem as if they might style the element, and don't.
const near_misses: List<Text> = [
  ":is(h1, .b)", "h1:is(p.a)", "p:not(:is(.a, .b))", "body > :is(body p.a)", ":is(p.a)::after",
  ":is(> p.a)", ".a:is()",
]

const weighted: List<Text> = [
  ".a",
  ":is(.a, .b.c)",
  ":is(#z, .a)",
  ":where(#z, .a)",
  ":is(:where(.a), b)",
  ":where(:is(.a, #z))",
]

// A browser passes over a selector in a list that it doesn't know, and gives it no weight.
const forgiven: List<Text> = [":is(.a, #z:hovr)", ":is(#z::after, .a)", ":is(.a,)"]

// `&` weighs as much as the heaviest of its parent's selectors, but for a pseudo-element's.
const parents: List<Text> = [
  `.a { ¶ }`,
  `#z, .a { ¶ }`,
  `.a, .b.c { ¶ }`,
  `.a, #z::before { ¶ }`,
  `.a, .b.c.d { &, :where(&) { ¶ } }`,
  `.a { &, #z :where(&) > b { ¶ } }`,
]

// A rule with a condition and no selector weighs just what the selector that matches does.
const children: List<Text> = ["&", "&", ":where(&)", ":is(&, .b.c)", "@media all"]

const longhands: List<Text> = ["color: §", "background-color: §"]

const by_variable: List<Text> = ["color: var(¤, §)", "background: var(¤, §)"]
const definers: List<Text> = [":root", ":where(:root)", ":is(html, #z)", ":where(.a)"]

const families: List<(Family, Standard)> = [
  (
    Family { name: "lists anywhere", painters: narrowing + near_misses, paints: longhands },
    :measured,
  ),
  (Family { name: "weights", painters: weighted, paints: longhands, most_in_a_rule: 1 }, :exact),
  (
    Family { name: "forgiven selectors", painters: weighted + forgiven, paints: longhands },
    :measured,
  ),
  (
    Family {
      name: "nested lists",
      wrappers: [`.a { ¶ }`, `:where(.b, .a) { ¶ }`],
      painters: ["&", ":is(&.b, &)", "&:where(h1, p)", ":is(nav &, p&)"],
      paints: longhands,
    },
    :measured,
  ),
  (
    Family {
      name: "nested weights",
      wrappers: parents,
      painters: children,
      paints: longhands,
      most_in_a_rule: 1,
    },
    :measured,
  ),
  (
    Family {
      name: "nested descendants",
      wrappers: [`div { ¶ }`, `#z, div { ¶ }`, `div, .b { ¶ }`, `div, :is(.b, #z:hovr) { ¶ }`],
      painters: [".a", "& .a", "> .a", "& > p.a", ":where(&) > p.a"],
      paints: longhands,
    },
    :measured,
  ),
  (
    Family {
      name: "the page",
      painters: [".a", ":is(.a, .b)", ":where(body, #z)"],
      paints: by_variable,
      definers,
      definitions: ["¤: §"],
    },
    :protected,
  ),
  (
    Family {
      name: "themes",
      painters: [".a", ":is(.a, .b)"],
      paints: by_variable,
      definers: definers + [":is( .x , .z)", ":where( .y )"],
      definitions: ["¤: §"],
    },
    :protected,
  ),
]

fn main() -> u8 {
  exit_code(families.map(((family, standard)) => passes(family, standard)))
}
