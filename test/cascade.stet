// Compares the pairs that are found with the colors that Chromium gives a selector, and checks the
// first rule on what Chromium paints from the new stylesheet.
import colors { Color }
import /site/src/color/contrast { contrast }
import /site/src/css/sheet { Sheet }
import /site/src/palette/choices { Choices }
import /site/src/palette/conversion { Conversion, convert }
import ./browser { Sighting, Trial }
import ./drawn { Family }

const sheets_per_family = 500

const conditions: List<Text> = [
  "¶",
  "¶",
  `@media (min-width: 200px) { ¶ }`,
  `@media (min-height: 200px) { ¶ }`,
  `@media (min-width: 200px) { @media (min-height: 200px) { ¶ } }`,
]

const layers: List<Text> = [
  `@layer one { ¶ }`,
  `@layer two { ¶ }`,
  `@layer one.inner { ¶ }`,
  `@layer one { @layer inner { ¶ } }`,
  `@layer { ¶ }`,
  `@layer two, one; ¶`,
  `@layer two { @media (min-width: 200px) { ¶ } }`,
]

const registrations: List<Text> = [
  "¶",
  `@property ¤ { syntax: "<color>"; inherits: true; initial-value: § } ¶`,
  `@property ¤ { syntax: "<color>"; inherits: false; initial-value: dimgray } ¶`,
  `@property ¤ { syntax: "*"; inherits: false; initial-value: § } ¶`,
  `@property ¤ { syntax: "*"; inherits: false } ¶`,
]

// Each of these styles only elements that all the earlier ones do.
const narrowing: List<Text> = [
  "*",
  ".a",
  "*.a",
  "p.a",
  "P.a",
  "body p.a",
  "BODY p[lang=en].a",
  `body div p.a[LANG="en"]`,
  "body div>p.a[lang='en']:last-child",
  "body > div > hr + p.a[ lang = en ]:LAST-CHILD",
]

// These seem as if they might style the element, and don't.
const near_misses: List<Text> = [
  "body > p.a", "hr p.a", "div + p.a", "p.A", "p.a::after", "p.a:after",
]

const longhands: List<Text> = ["color: §", "background-color: §"]

const plain: List<Text> = ["color: §", "color: §", "background: §", "background-color: §"]

const varied: List<Text> = [
  "color: light-dark(§, §)",
  "color: inherit",
  "background: light-dark(§, §)",
  "background: none",
  "background: linear-gradient(§, §)",
  "background-image: linear-gradient(§, §)",
  "background-image: none",
  "background-color: transparent",
]

const dropped: List<Text> = [
  `color: § \9`,
  "color: #12345",
  "color: none",
  "color: § §",
  "color: § !ie",
  "background: § top: 0",
  "background-color:",
  "color: rgb(5%, 0, 0)",
  "background: -o-linear-gradient(§, §)",
  "background: witesmoke",
  "background-color: none",
]

const by_variable: List<Text> = [
  "color: §",
  "color: var(¤)",
  "color: var(¤, §)",
  "color: var(¤, var(¤, §))",
  "background: §",
  "background: var(¤)",
  "background-color: var(¤, §)",
  "background-image: linear-gradient(var(¤, §), var(¤, §))",
]

const definitions: List<Text> = [
  "¤: §",
  "¤: §",
  "¤: §",
  "¤: §",
  "¤: light-dark(§, §)",
  "¤: var(¤)",
  "¤: var(¤, §)",
  "¤: initial",
  "¤: inherit",
]

// Every pair that's painted has to be `protected`, by being measured or by keeping its colors.
// Some families ask that it's `measured`, and some also that it's `exact`: no other pair is found.
type Standard = protected | measured | exact

const families: List<(Family, Standard)> = [
  (Family { name: "several rules", paints: plain + varied }, :measured),
  (
    Family { name: "conditions", wrappers: conditions, paints: longhands, most_in_a_rule: 1 },
    :exact,
  ),
  (Family { name: "shorthands", wrappers: conditions, paints: plain + varied }, :measured),
  (
    Family { name: "the page", wrappers: conditions, painters: [".a", "body"], paints: plain },
    :measured,
  ),
  (
    Family { name: "layers", wrappers: conditions + layers, paints: longhands, most_in_a_rule: 1 },
    :exact,
  ),
  (Family { name: "dropped values", paints: plain + plain + dropped }, :measured),
  (
    Family {
      name: "variables",
      wrappers: conditions,
      paints: by_variable,
      definers: [".a", "body", "html", ":root"],
      definitions,
    },
    :protected,
  ),
  (
    Family {
      name: "themes",
      wrappers: conditions,
      paints: by_variable,
      definers: [".a", "body", ":root", ".x", ":is(html, p).y"],
      definitions,
    },
    :protected,
  ),
  (
    Family {
      name: "themes with fallbacks",
      wrappers: conditions + layers,
      paints: ["color: var(¤, §)", "background: var(¤, §)"],
      definers: [".a", ":root", ".x", ".y"],
      definitions: ["¤: §"],
    },
    :measured,
  ),
  (
    Family {
      name: "rival themes",
      paints: ["color: var(--p, §); background: var(--q, §)"],
      definers: [".a", ".x", ".x", ".y", ".y"],
      definitions: [
        "--p: §; --q: §",
        "--p: §; --q: §",
        "--p: § !important; --q: §",
        "--p: §; --q: inherit",
      ],
      most_in_a_rule: 1,
    },
    :measured,
  ),
  (
    Family {
      name: "fill colors",
      wrappers: conditions,
      paints: plain + ["-webkit-text-fill-color: §", "-webkit-text-fill-color: currentColor"],
    },
    :measured,
  ),
  (
    Family {
      name: "registered variables",
      wrappers: registrations,
      paints: by_variable,
      definers: [".a", "body", ":root"],
      definitions,
    },
    :protected,
  ),
  (
    Family {
      name: "dropped rules",
      wrappers: ["¶", "¶", "¶", "¶", "¶;", "¶ }"],
      painters: [
        ".a",
        ".a",
        ".a",
        ".a, :-moz-focusring",
        "::-ms-check, .a",
        ".a, .b:hovr",
        ".a,",
        ".a, .2col",
        "// Note\n.a, .a",
      ],
      paints: plain,
    },
    :measured,
  ),
  (
    Family {
      name: "see-through backgrounds",
      wrappers: conditions,
      paints: [
        "color: §; background: §",
        "color: §; background: §33",
        "color: §; background: url(#icon) no-repeat",
        "color: §; background: linear-gradient(transparent, §)",
        "color: §; background: var(¤, §33)",
      ],
      definers: ["body", "html"],
      definitions: [
        "background: §",
        "background: §33",
        "background: var(¤, §)",
        "¤: §",
        "¤: transparent",
      ],
    },
    :protected,
  ),
  (
    Family {
      name: "narrowing selectors",
      wrappers: conditions,
      painters: narrowing + near_misses,
      paints: plain,
    },
    :measured,
  ),
]

// What's wrong with the pairs that were found in one stylesheet.
fn pair_faults(sheet: Sheet, sightings: [Sighting], standard: Standard) -> List<Text> {
  measured = sheet.pairs.measured.map(pair => (pair.text.color, pair.background.color))
  var faults = List<Text>(), painted = Set<(Color, Color)>()
  for sighting in sightings {
    text = sighting.before.text else continue
    for background in sighting.before.backgrounds {
      painted.add((text, background))
      is_kept = sheet.pairs.unmeasured.any(it => it.colors.has(text) and it.colors.has(background))
      if measured.has((text, background)) or (is_kept and standard is :protected) { continue }
      faults.push("{text} on {background} wasn't found ({sighting.situation}).")
    }
  }

  for pair in sheet.pairs.measured {
    (text, background) = (pair.text.color, pair.background.color)
    is_shown = pair.places().any(place => place.starts_with(".a"))
    if standard is :exact and is_shown and not painted.has((text, background)) {
      faults.push("{text} on {background} was found, but is never painted.")
    }
  }

  faults
}

// A color takes its group's value, except as an initial value, which is left as written.
fn may_become(sheet: Sheet, targets: Map<Color, Color>, was: Color, now: Color) -> Bool {
  targets.get(was) == now
    or (was == now
      and sheet.kept.any(use => use.property == "initial-value" and use.value.color == was))
}

// What's wrong with the way that the new stylesheet is painted in one situation.
fn paint_faults(sheet: Sheet, conversion: Conversion, sighting: Sighting) -> List<Text> {
  (before, after, targets) = (sighting.before, sighting.after, conversion.merges.targets)
  change = "{before.label()} became {after.label()} ({sighting.situation})"
  (olds, news) = (before.colors(), after.colors())
  is_alike = (after.text is none) == (before.text is none) and news.size == olds.size
  if not is_alike
      or List.filled_by(olds.size, i => may_become(sheet, targets, olds[i], news[i])).has(false) {
    return ["{change}, which isn't what the palette says."]
  }

  (some(was), some(now)) = (before.text, after.text) else return []
  for i, background in before.backgrounds {
    if contrast(was, background) >= 4.5 and contrast(now, after.backgrounds[i]) < 4.5 {
      return ["{change}, and fell below 4.5."]
    }
  }

  []
}

// Prints the shortest stylesheet that has a fault, if any has.
fn passes(family: Family, standard: Standard) -> Bool {
  sources = List.filled_by(sheets_per_family, seed => family.draw(seed)).sorted_by(it => it.size)
  sheets = sources.map(source => Sheet(source))
  conversions = sheets.map(sheet => convert(sheet, Choices { tolerance: 15.0 }, Map()))
  shown = browser.show(List.filled_by(sources.size, i => Trial {
    before: sources[i],
    after: conversions[i].css,
  }))

  var failures = 0
  for i, sightings in shown {
    faults = pair_faults(sheets[i], sightings, standard)
      + sightings.flat_map(it => paint_faults(sheets[i], conversions[i], it))
    if faults.is_empty() { continue }
    if failures == 0 { Console.print("{sources[i]}\n{faults.join("\n")}") }
    failures += 1
  }

  // A family would show little if its pairs were seldom painted, or seldom merged.
  merged =
    shown.count(sightings => sightings.any(it => it.before.is_pair() and it.after != it.before))
  Console.print("{family.name}: {failures} of {sources.size} failed. A pair changed in {merged}.\n")
  failures == 0 and merged >= sources.size / 10
}

fn main() -> u8 {
  failed = families.count(((family, standard)) => not passes(family, standard))
  if failed == 0 { 0 } else { 1 }
}
