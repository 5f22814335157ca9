// Has Chromium judge stylesheets that spread an element's colors over rules, selectors, conditions,
// layers, variables and themes.
import ./drawn { Family }
import ./judge { Standard, passes }
import ./tally { exit_code }

const conditions: List<Text> = [
  "¶",
  "¶",
  `@media (min-width: 200px) { ¶ }`,
  `@media (min-height: 200px) { ¶ }`,
  `@media (min-width: 200px) { @media (min-height: 200px) { ¶ } }`,
]

const layers: List<Text> = [
  `@layer one { ¶ }`,
  `@layer two { ¶ }`,
  `@layer one.inner { ¶ }`,
  `@layer one { @layer inner { ¶ } }`,
  `@layer { ¶ }`,
  `@layer two, one; ¶`,
  `@layer two { @media (min-width: 200px) { ¶ } }`,
]

const registrations: List<Text> = [
  "¶",
  `@property ¤ { syntax: "<color>"; inherits: true; initial-value: § } ¶`,
  `@property ¤ { syntax: "<color>"; inherits: false; initial-value: dimgray } ¶`,
  `@property ¤ { syntax: "*"; inherits: false; initial-value: § } ¶`,
  `@property ¤ { syntax: "*"; inherits: false } ¶`,
]

// Each of these styles only elements that all the earlier ones do.
const narrowing: List<Text> = [
  "*",
  ".a",
  "*.a",
  "p.a",
  "P.a",
  "body p.a",
  "BODY p[lang=en].a",
  `body div p.a[LANG="en"]`,
  "body div>p.a[lang='en']:last-child",
  "body > div > hr + p.a[ lang = en ]:LAST-CHILD",
]

// These seem as if they might style the element, and don't.
const near_misses: List<Text> = [
  "body > p.a", "hr p.a", "div + p.a", "p.A", "p.a::after", "p.a:after",
]

const longhands: List<Text> = ["color: §", "background-color: §"]

const plain: List<Text> = ["color: §", "color: §", "background: §", "background-color: §"]

const varied: List<Text> = [
  "color: light-dark(§, §)",
  "color: inherit",
  "background: light-dark(§, §)",
  "background: none",
  "background: linear-gradient(§, §)",
  "background-image: linear-gradient(§, §)",
  "background-image: none",
  "background-color: transparent",
]

const dropped: List<Text> = [
  `color: § \9`,
  "color: #12345",
  "color: none",
  "color: § §",
  "color: § !ie",
  "background: § top: 0",
  "background-color:",
  "color: rgb(5%, 0, 0)",
  "background: -o-linear-gradient(§, §)",
  "background: witesmoke",
  "background-color: none",
]

const by_variable: List<Text> = [
  "color: §",
  "color: var(¤)",
  "color: var(¤, §)",
  "color: var(¤, var(¤, §))",
  "background: §",
  "background: var(¤)",
  "background-color: var(¤, §)",
  "background-image: linear-gradient(var(¤, §), var(¤, §))",
]

const definitions: List<Text> = [
  "¤: §",
  "¤: §",
  "¤: §",
  "¤: §",
  "¤: light-dark(§, §)",
  "¤: var(¤)",
  "¤: var(¤, §)",
  "¤: initial",
  "¤: inherit",
]

const families: List<(Family, Standard)> = [
  (Family { name: "several rules", paints: plain + varied }, :measured),
  (
    Family { name: "conditions", wrappers: conditions, paints: longhands, most_in_a_rule: 1 },
    :exact,
  ),
  (Family { name: "shorthands", wrappers: conditions, paints: plain + varied }, :measured),
  (
    Family { name: "the page", wrappers: conditions, painters: [".a", "body"], paints: plain },
    :measured,
  ),
  (
    Family { name: "layers", wrappers: conditions + layers, paints: longhands, most_in_a_rule: 1 },
    :exact,
  ),
  (Family { name: "dropped values", paints: plain + plain + dropped }, :measured),
  (
    Family {
      name: "variables",
      wrappers: conditions,
      paints: by_variable,
      definers: [".a", "body", "html", ":root"],
      definitions,
    },
    :protected,
  ),
  (
    Family {
      name: "themes",
      wrappers: conditions,
      paints: by_variable,
      definers: [".a", "body", ":root", ".x", ":is(html, p).y"],
      definitions,
    },
    :protected,
  ),
  (
    Family {
      name: "themes with fallbacks",
      wrappers: conditions + layers,
      paints: ["color: var(¤, §)", "background: var(¤, §)"],
      definers: [".a", ":root", ".x", ".y"],
      definitions: ["¤: §"],
    },
    :measured,
  ),
  (
    Family {
      name: "rival themes",
      paints: ["color: var(--p, §); background: var(--q, §)"],
      definers: [".a", ".x", ".x", ".y", ".y"],
      definitions: [
        "--p: §; --q: §",
        "--p: §; --q: §",
        "--p: § !important; --q: §",
        "--p: §; --q: inherit",
      ],
      most_in_a_rule: 1,
    },
    :measured,
  ),
  (
    Family {
      name: "fill colors",
      wrappers: conditions,
      paints: plain + ["-webkit-text-fill-color: §", "-webkit-text-fill-color: currentColor"],
    },
    :measured,
  ),
  (
    Family {
      name: "registered variables",
      wrappers: registrations,
      paints: by_variable,
      definers: [".a", "body", ":root"],
      definitions,
    },
    :protected,
  ),
  (
    Family {
      name: "dropped rules",
      wrappers: ["¶", "¶", "¶", "¶", "¶;", "¶ }"],
      painters: [
        ".a",
        ".a",
        ".a",
        ".a, :-moz-focusring",
        "::-ms-check, .a",
        ".a, .b:hovr",
        ".a,",
        ".a, .2col",
        "// Note\n.a, .a",
      ],
      paints: plain,
    },
    :measured,
  ),
  (
    Family {
      name: "see-through backgrounds",
      wrappers: conditions,
      paints: [
        "color: §; background: §",
        "color: §; background: §33",
        "color: §; background: url(#icon) no-repeat",
        "color: §; background: linear-gradient(transparent, §)",
        "color: §; background: var(¤, §33)",
      ],
      definers: ["body", "html"],
      definitions: [
        "background: §",
        "background: §33",
        "background: var(¤, §)",
        "¤: §",
        "¤: transparent",
      ],
    },
    :protected,
  ),
  (
    Family {
      name: "narrowing selectors",
      wrappers: conditions,
      painters: narrowing + near_misses,
      paints: plain,
    },
    :measured,
  ),
]

fn main() -> u8 {
  exit_code(families.map(((family, standard)) => passes(family, standard)))
}
