// Has Chromium paint a box, an element in it and that element's state. Each difference that it
// paints has to be found, and still has to be there in the new stylesheet.
import colors { Color }
import /site/src/color/distance { distance }
import /site/src/css/sheet { Sheet }
import /site/src/palette/choices { Choices }
import ./browser { Seen }
import ./cases { draw_cases, family_passes }
import ./drawn { Family }
import ./tally { exit_code }

// This says that `.a` is in `.box`, and has a state.
const markup = ` .box .a, .box .a.on { outline: 0 }`

const painters: List<Text> = [".a", ".a", ".a.on", ".a.on", ".box", ".box .a", ".box .on", "body"]

const conditions: List<Text> = ["¶", "¶", `@media (min-width: 200px) { ¶ }`, `@layer one { ¶ }`]

const fills: List<Text> = ["color: §", "background: §", "background-color: §"]

const borders: List<Text> = [
  "border: 1px solid §",
  "border-left: dotted §",
  "border-color: § §",
  "border-color: § transparent §",
  "border-inline-color: § §",
  "border-block-end-color: §",
  "border-top: none",
]

const families: List<Family> = [
  Family { name: "states and surfaces", wrappers: conditions, painters, paints: fills },
  Family { name: "edges", wrappers: conditions, painters, paints: fills + borders },
  Family {
    name: "see-through colors",
    painters,
    paints: ["background: §", "background: §44", "background: none", "border: solid §88"],
  },
  Family {
    name: "variables and themes",
    wrappers: conditions,
    painters,
    paints: ["color: var(¤, §)", "background: var(¤, §)", "border: solid var(¤, §)"],
    definers: [":root", ":root", ".x", ".x", ".a", ".a.on"],
    definitions: ["¤: §"],
  },
]

fn faults(sheet: Sheet, shown: Seen<List<(Color, Color)>>) -> List<Text> {
  found = sheet.differences.keys().map(it => (it.first.color(), it.second.color()))
  var all = List<Text>()
  for i, (a, b) in shown.before {
    if distance(a, b) < 1.0 { continue }
    if not found.has((a, b)) and not found.has((b, a)) { all.push("{a} and {b} weren't found.") }
    (c, d) = shown.after[i]
    if distance(c, d) < 1.0 { all.push("{a} and {b} became {c} and {d}.") }
  }

  all
}

fn passes(family: Family) -> Bool {
  cases = draw_cases(family, Choices { tolerance: 15.0 }, ending: markup)
  shown = browser.differences(cases.map(it => it.trial))
  changed = shown.count(it => it.after != it.before)
  family_passes(family, cases, changed, i => faults(cases[i].sheet, shown[i]))
}

fn main() -> u8 { exit_code(families.map(family => passes(family))) }
