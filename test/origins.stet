// Whatever is merged or joined, Chromium has to paint a color that's made with `from` as it did.
import /site/src/css/sheet { Sheet }
import /site/src/palette/choices { Choices }
import /site/src/palette/conversion { convert }
import /site/src/palette/joins { Join }
import ./browser { Trial }
import ./tally { all_pass, exit_code }

// Hex holds each of these exactly, so they have to be converted.
const exact: List<Text> = [
  "#f4f6f8", "#f4f6f880", "aliceblue", "rgb(244 246 248)", "RGBA(244, 246, 248, .2)",
  "rgb(80% 80% 100%)", "hsl(210 100% 80%)", "hsl(0, 0%, 80%)", "hwb(.5turn 80% 0%)",
  "color(srgb .6 .6 .8)",
]

// Some of these are a hex code but for a hue that can't be seen, or a channel that's missing.
const inexact: List<Text> = [
  "hsl(220 10% 98%)", "hsl(220 0% 80%)", "hsl(220 50% 100%)", "hwb(220 80% 20%)",
  "rgb(244.4 244 243.6)", "rgb(96% 96.5% 97%)", "rgb(244 246 248 / .301)", "rgb(none 246 248)",
  "oklch(0.97 0 150)", "oklch(1 0 150)", "lab(96 -.4 -.6)", "color(srgb .96 .965 .97)",
  "color(display-p3 .8 .8 .8)",
]

// "¶" stands for the color that it's made from.
const makings: List<Text> = [
  "hsl(from ¶ h 80% 45%)",
  "OKLCH(FROM ¶ 0.55 0.15 h)",
  "hwb(from ¶ h 10% 30% / calc(alpha * 2))",
  "rgb(from ¶ calc(r * 40 - g * 39) g b)",
]

// "§" stands for the written color, and "«»" for a color that's made from what's between them.
const routes: List<Text> = [
  `.a { color: «§» }`,
  `.a { color: «var(--missing, §)» }`,
  `.a { color: «light-dark(§, transparent)» }`,
  `.a { color: «color-mix(in srgb, §, transparent)» }`,
  `.a { color: «rgb(from § r g b)» }`,
  `.a { background: linear-gradient(transparent, transparent) «§» }`,
  `:root { --p: § } .a { color: «var(--p)» }`,
  `:root { --q: var(--r, var(--p)); --p: § } .a { color: «var(--q)» }`,
  `:root { --p: §; --q: «var(--p)» } .a { color: var(--q) }`,
  `:root { --p: transparent } .x { --p: § } .a { color: «var(--p)» }`,
  `@media (min-width: 200px) { .a { --p: § } } .a { color: «var(--p, transparent)» }`,
  `@property --p { syntax: "<color>"; inherits: true; initial-value: transparent } body { --p: § } .a { color: «var(--p)» }`,
  `.a { color: §; -webkit-text-fill-color: «currentColor» }`,
  `body { --p: §; color: var(--p) } .a { color: «currentColor» }`,
  `p.a { color: § } :is(.a, .b) { -webkit-text-fill-color: «currentColor» }`,
]

fn sources(origins: List<Text>) -> List<Text> {
  routes.flat_map(route => {
    (before, some(rest)) = route.cut_text("«") else panic("a route makes no color")
    (inside, some(after)) = rest.cut_text("»") else panic("a route's color doesn't end")
    made = makings.map(making => before + making.replace("¶", inside) + after)
    made.flat_map(source => origins.map(origin => source.replace("§", origin)))
  })
}

// These are used more, and every color is joined to each of them too.
const tempting = ` i { border-color: #eee #eee #eee; border-color: #eee8 #eee8 #eee8 }`

fn converted(source: Str) -> Text {
  sheet = Sheet(source + tempting)
  all = sheet.uses.keys()
  joins = all.flat_map(from => all[all.size - 2..].map(into => Join { from, into }))
  convert(sheet, Choices { tolerance: 15.0, keeping: :nothing, joins }, Map()).css
}

fn missed_color(source: Str) -> Text? {
  if Sheet(source).uses.is_empty() { "A color wasn't replaced in {source}" } else { none }
}

fn main() -> u8 {
  // It would be easy to pass by replacing nothing.
  are_replaced = all_pass("colors that hex holds", sources(exact).map(missed_color))

  trials = sources(exact + inexact).map(it => Trial { before: it, after: converted(it) })
  shown = browser.show(trials)
  if shown.any(sightings => sightings.all(it => it.before.colors().is_empty())) {
    panic("a trial painted nothing")
  }

  faults = List.filled_by(trials.size, i => trials[i].repainting(shown[i]))
  exit_code([are_replaced, all_pass("colors made from others", faults)])
}
