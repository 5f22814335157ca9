// Tries every mix of units and separators in each color function. With no merges, Chromium has to
// paint the new stylesheet as it did the old, whether it takes the value for a color or drops it.
import /site/src/palette/choices { Choices }
import ./browser { Trial }
import ./tally { all_pass, exit_code }

const openings = [
  "rgb(", "RGBA(", "hsl(", "hsla(", "hwb(", "lab(", "lch(", "oklab(", "oklch(", "color(srgb ",
  "color(display-p3 ",
]

// No channel here comes out halfway between two bytes, where either of them would be right.
fn values() -> List<Text> {
  var all = List<Text>()
  for separator in [" ", ", "] {
    var texts = openings.map(it => Text(it))
    texts = followed_by(texts, ["44", "44%", "44deg", "none"])
    texts = followed_by(texts, ["{separator}21", "{separator}21%", "{separator}.07"])
    texts = followed_by(texts, ["{separator}34", "{separator}34%", "{separator}none"])
    all.append(followed_by(texts, [")", ", .6)", " / 60%)", " .6)"]))
  }

  all
}

fn followed_by(starts: [Text], endings: List<Text>) -> List<Text> {
  starts.flat_map(start => endings.map(ending => start + ending))
}

fn main() -> u8 {
  sources = values().map(value => ".a \{ color: #fedcba; color: {value} }")
  trials = sources.map(source => Trial(source, Choices { tolerance: 0.0 }))
  shown = browser.show(trials)
  exit_code([all_pass("values", List.filled_by(trials.size, i => trials[i].repainting(shown[i])))])
}
