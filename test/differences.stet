// Has Chromium paint a box, an element in it and that element's state. Each difference that it
// paints has to be found, and still has to be there in the new stylesheet.
import colors { Color }
import /site/src/color/distance { distance }
import /site/src/css/sheet { Sheet }
import /site/src/palette/choices { Choices }
import /site/src/palette/conversion { convert }
import ./browser { Trial }
import ./drawn { Family }

const sheets_per_family = 500

// This says that `.a` is in `.box`, and has a state.
const markup = ` .box .a, .box .a.on { outline: 0 }`

const painters: List<Text> = [".a", ".a", ".a.on", ".a.on", ".box", ".box .a", ".box .on", "body"]

const conditions: List<Text> = ["¶", "¶", `@media (min-width: 200px) { ¶ }`, `@layer one { ¶ }`]

const fills: List<Text> = ["color: §", "background: §", "background-color: §"]

const borders: List<Text> = [
  "border: 1px solid §",
  "border-left: dotted §",
  "border-color: § §",
  "border-color: § transparent §",
  "border-inline-color: § §",
  "border-block-end-color: §",
  "border-top: none",
]

const families: List<Family> = [
  Family { name: "states and surfaces", wrappers: conditions, painters, paints: fills },
  Family { name: "edges", wrappers: conditions, painters, paints: fills + borders },
  Family {
    name: "see-through colors",
    painters,
    paints: ["background: §", "background: §44", "background: none", "border: solid §88"],
  },
  Family {
    name: "variables and themes",
    wrappers: conditions,
    painters,
    paints: ["color: var(¤, §)", "background: var(¤, §)", "border: solid var(¤, §)"],
    definers: [":root", ":root", ".x", ".x", ".a", ".a.on"],
    definitions: ["¤: §"],
  },
]

fn meetings(text: Str) -> List<(Color, Color)> {
  all = text.words().list().map(word => colors.parse(word) else panic("Chromium printed no color"))
  all.chunks(2).map(both => (both[0], both[1]))
}

fn faults(sheet: Sheet, shown: Trial) -> List<Text> {
  found = sheet.differences.keys().map(it => (it.first.color(), it.second.color()))
  afters = meetings(shown.after)
  var all = List<Text>()
  for i, (a, b) in meetings(shown.before) {
    if distance(a, b) < 1.0 { continue }
    if not found.has((a, b)) and not found.has((b, a)) { all.push("{a} and {b} weren't found.") }
    (c, d) = afters[i]
    if distance(c, d) < 1.0 { all.push("{a} and {b} became {c} and {d}.") }
  }

  all
}

// Prints the shortest stylesheet that has a fault, if any has.
fn passes(family: Family) -> Bool {
  sources =
    List.filled_by(sheets_per_family, seed => family.draw(seed) + markup).sorted_by(it => it.size)
  sheets = sources.map(source => Sheet(source))
  shown = browser.differences(List.filled_by(sources.size, i => Trial {
    before: sources[i],
    after: convert(sheets[i], Choices { tolerance: 15.0 }, Map()).css,
  }))

  var failures = 0
  for i, trial in shown {
    found = faults(sheets[i], trial)
    if found.is_empty() { continue }
    if failures == 0 { Console.print("{sources[i]}\n{found.join("\n")}") }
    failures += 1
  }

  // A family would show little if its colors seldom moved.
  moved = shown.count(trial => trial.after != trial.before)
  Console.print("{family.name}: {failures} of {sources.size} failed. A color moved in {moved}.\n")
  failures == 0 and moved >= sources.size / 10
}

fn main() -> u8 {
  if families.count(family => not passes(family)) == 0 { 0 } else { 1 }
}
