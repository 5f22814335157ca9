// Asks Chromium what it makes of a stylesheet, before and after it's converted.
import colors { Color }
import exec
import io
import json { Json }

pub data Trial { before: Text, after: Text }
pub Trial is Json

// `text` is none if the stylesheet doesn't set it.
pub data Painted { text: Color?, backgrounds: List<Color> }
pub Painted is Json

pub fn Painted.is_pair(self) -> Bool { @text is not none and not @backgrounds.is_empty() }

pub fn Painted.colors(self) -> List<Color> {
  if @text is some(text) { [text] + @backgrounds } else { @backgrounds }
}

pub fn Painted.label(self) -> Text {
  "{@text.map(color => "{color}") else "no color"} on {@backgrounds.map(color => "{color}").join(" ")}"
}

pub data Sighting { situation: Text, before: Painted, after: Painted }
pub Sighting is Json

// What's wrong, if the new stylesheet had to be painted just as the old one was.
pub fn Trial.repainting(self, sightings: [Sighting]) -> Text? {
  changed = try sightings.first_where(it => it.before != it.after)
  "{@before} was {changed.before.label()}, and is now {changed.after.label()}"
}

const painter: Str = embed "browser.js"
const outliner: Str = embed "outline.js"
const matcher: Str = embed "matches.js"
const comparer: Str = embed "differences.js"
const sampler: Str = embed "pixels.js"

// Returns a list of sightings for each trial.
pub fn show(trials: List<Trial>) -> List<List<Sighting>> {
  sightings = json.decode<List<List<Sighting>>>(run(painter, trials))
  if sightings.size != trials.size or sightings.any(it => it.is_empty()) {
    panic("a trial wasn't shown")
  }

  sightings
}

// In place of each stylesheet, this names the rules and properties that Chromium didn't skip.
pub fn outline(trials: List<Trial>) -> List<Trial> { answers(outliner, trials) }

// In place of each selector, this has the count and a checksum of the elements that it matches.
pub fn matches(trials: List<Trial>) -> List<Trial> { answers(matcher, trials) }

// In place of each stylesheet, this has the bytes of a row of pixels that it paints.
pub fn pixels(trials: List<Trial>) -> List<Trial> { answers(sampler, trials) }

// In place of each stylesheet, this has the colors that it sets against each other, two by two.
pub fn differences(trials: List<Trial>) -> List<Trial> { answers(comparer, trials) }

fn answers(harness: Str, trials: List<Trial>) -> List<Trial> {
  all = json.decode<List<Trial>>(run(harness, trials))
  if all.size != trials.size { panic("a trial wasn't read") }
  all
}

fn run(harness: Str, trials: List<Trial>) -> Text {
  printed = io.with_temp_folder(folder => {
    page = "<!doctype html><meta charset=utf-8><body><script>const trials = {json.encode(trials)};\n{harness}</script>"
    file: Path = "{folder}/page.html"
    profile: Path = "{folder}/profile"
    io.save(file, page.bytes)

    // The page is our own, and Chromium's sandbox can't start in most containers.
    exec.output(
      "chromium --headless --no-sandbox --disable-background-networking --user-data-dir={exec.any_argument(profile)} --dump-dom {exec.any_argument(file)}",
      timeout: 5m,
    )
  })

  body = printed.cut_text("<body>").1 else panic("Chromium printed no page")
  body.cut_text("</body>").0
}
