// With no merges, Chromium has to paint each gradient as it did, between its stops as well.
import /site/src/css/sheet { Sheet }
import /site/src/palette/choices { Choices }
import ./browser { Seen, Trial }
import ./tally { all_pass, exit_code }

// "¶" stands for the stops. Each of these names its color space, so any stop may be converted.
const with_spaces: List<Text> = [
  `.a { background: linear-gradient(to right in oklab, ¶) }`,
  `.a { background: linear-gradient(IN srgb 90deg, ¶) }`,
  `.a { --way: to right in lab; --by: var(--way); background: linear-gradient(var(--by), ¶) }`,
]

const without_spaces: List<Text> = [
  `.a { background: linear-gradient(to right, ¶) }`,
  `.a { background-image: REPEATING-radial-gradient(circle 8px, ¶) }`,
  `.a { background: conic-gradient(at 50% 5px, ¶) }`,
  `.a { background: -webkit-linear-gradient(left, ¶) }`,
  `.a { background: linear-gradient(in lab, transparent, transparent), linear-gradient(90deg, ¶) }`,
  `:root { --fade: linear-gradient(90deg, ¶) } .a { background: var(--fade) }`,
  `:root { --stops: ¶ } .a { background: linear-gradient(90deg, var(--stops)) }`,
  `.b { --way: 90deg in lab } .a { background: linear-gradient(var(--way, 90deg), ¶) }`,
  `.b { --way: 90deg in lab } .a { --way: 90deg; background: linear-gradient(var(--way), ¶) }`,
]

// "§" stands for the first stop's color, in the stop itself or in a rule for the root.
const routes: List<(Text, Text)> = [
  ("#de3b3d", ""),
  ("§", ""),
  ("§ 10% 20%", ""),
  ("light-dark(§, #000)", ""),
  ("var(--missing, §)", ""),
  ("var(--a)", "--a: §"),
  ("var(--b)", "--b: light-dark(var(--a), var(--c, tan)); --a: §"),
  ("color-mix(in srgb, §, var(--a))", "--a: §"),
  ("rgb(from § r g b)", ""),
]

// Pictures are slow to draw, so these take turns.
const firsts: List<Text> = [
  "oklch(.6 .2 25)",
  "OKLAB(.6 .18 .08)",
  "lab(52 62 38)",
  "lch(52 73 32)",
  "color(srgb .87 .23 .24)",
]

// The last of these stays as written in any case.
const seconds: List<Text> = ["hsl(125 53% 57%)", "oklch(.75 .18 145)", "color(display-p3 0 .8 0)"]

fn sources(gradients: List<Text>) -> List<Text> {
  var all = List<Text>()
  for gradient in gradients {
    for (stop, variables) in routes {
      for second in seconds {
        source = ":root \{ {variables} } {gradient.replace("¶", "{stop}, {second}")}"
        all.push(source.replace("§", firsts[all.size % firsts.size]))
      }
    }
  }

  all
}

// Rounding a stop to hex moves the shades beside it a little. Another space moves some by over 20.
const most_rounding = 3

fn is_alike(pixels: Seen<List<Int>>) -> Bool {
  (before, after) = (pixels.before, pixels.after)
  is_painted = before.any(byte => byte > 0)
  is_painted
    and List
      .filled_by(before.size, i => (before[i] - after[i]).abs())
      .all(it => it <= most_rounding)
}

fn fault(trial: Trial, pixels: Seen<List<Int>>) -> Text? {
  if is_alike(pixels) { return none }
  "{trial.before}\nwas {pixels.before}\nand is {pixels.after}"
}

// Only a color that follows `from` has to stay.
fn missed_color(source: Str) -> Text? {
  missed = try Sheet(source).left_as_written
    .first_where(it => it.text != seconds[2] and not source[..it.start].ends_with("from "))
  "{missed.text} wasn't replaced in {source}"
}

fn main() -> u8 {
  // It would be easy to pass by replacing nothing.
  are_replaced = all_pass("gradients that name a space", sources(with_spaces).map(missed_color))

  trials =
    sources(with_spaces + without_spaces).map(source => Trial(source, Choices { tolerance: 0.0 }))
  shown = browser.pixels(trials)
  faults = List.filled_by(trials.size, i => fault(trials[i], shown[i]))
  exit_code([are_replaced, all_pass("gradients", faults)])
}
