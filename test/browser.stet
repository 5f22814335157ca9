// Asks Chromium what it makes of a stylesheet, before and after it's converted.
import colors { Color }
import exec
import io
import json { Json }
import /site/src/css/sheet { Sheet }
import /site/src/palette/choices { Choices }
import /site/src/palette/conversion { convert }

// A stylesheet, and the new one that it's converted to.
pub data Trial { before: Text, after: Text }
pub Trial is Json

pub fn Trial.new(source: Str, choices: Choices) -> Trial {
  Trial { before: source, after: convert(Sheet(source), choices, Map()).css }
}

// What Chromium made of each of a trial's two stylesheets.
pub data Seen<T> { before: T, after: T }
pub Seen<T: Json> is Json

// The elements that a selector matches.
pub data Matched { count: Int, checksum: Int }
pub Matched is Json

// `text` is none if the stylesheet doesn't set it.
pub data Painted { text: Color?, backgrounds: List<Color> }
pub Painted is Json

pub fn Painted.is_pair(self) -> Bool { @text is not none and not @backgrounds.is_empty() }

pub fn Painted.colors(self) -> List<Color> {
  if @text is some(text) { [text] + @backgrounds } else { @backgrounds }
}

pub fn Painted.label(self) -> Text {
  "{@text.map(color => "{color}") else "no color"} on {@backgrounds.map(color => "{color}").join(" ")}"
}

pub data Sighting { situation: Text, before: Painted, after: Painted }
pub Sighting is Json

// What's wrong, if the new stylesheet had to be painted just as the old one was.
pub fn Trial.repainting(self, sightings: [Sighting]) -> Text? {
  changed = try sightings.first_where(it => it.before != it.after)
  "{@before} was {changed.before.label()}, and is now {changed.after.label()}"
}

const painter: Str = embed "browser.js"
const outliner: Str = embed "outline.js"
const matcher: Str = embed "matches.js"
const comparer: Str = embed "differences.js"
const sampler: Str = embed "pixels.js"

// Returns a list of sightings for each trial.
pub fn show(trials: List<Trial>) -> List<List<Sighting>> {
  sightings = answers<Trial, List<Sighting>>(painter, trials)
  if sightings.any(it => it.is_empty()) { panic("a trial wasn't shown") }
  sightings
}

// Names the rules and properties that Chromium didn't skip.
pub fn outline(trials: List<Trial>) -> List<Seen<Text>> { answers(outliner, trials) }

// The bytes of a row of pixels.
pub fn pixels(trials: List<Trial>) -> List<Seen<List<Int>>> { answers(sampler, trials) }

// Each two colors that are set against each other.
pub fn differences(trials: List<Trial>) -> List<Seen<List<(Color, Color)>>> {
  answers(comparer, trials)
}

pub fn matches(selectors: List<Text>) -> List<Matched> { answers(matcher, selectors) }

fn answers<Input: Json, Answer: Json + Owned>(harness: Str, inputs: List<Input>) -> List<Answer> {
  all = json.decode<List<Answer>>(run(harness, json.encode(inputs)))
  if all.size != inputs.size { panic("an input got no answer") }
  all
}

fn run(harness: Str, inputs: Str) -> Text {
  printed = io.with_temp_folder(folder => {
    page = "<!doctype html><meta charset=utf-8><body><script>const inputs = {inputs};\n{harness}</script>"
    file: Path = "{folder}/page.html"
    profile: Path = "{folder}/profile"
    io.save(file, page.bytes)

    // The page is our own, and Chromium's sandbox can't start in most containers.
    exec.output(
      "chromium --headless --no-sandbox --disable-background-networking --user-data-dir={exec.any_argument(profile)} --dump-dom {exec.any_argument(file)}",
      timeout: 5m,
    )
  })

  body = printed.cut_text("<body>").1 else panic("Chromium printed no page")
  body.cut_text("</body>").0
}
