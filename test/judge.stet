// Compares the pairs that are found with the colors that Chromium gives a selector, and checks the
// first rule on what Chromium paints from the new stylesheet.
import colors { Color }
import /site/src/color/contrast { contrast }
import /site/src/css/sheet { Sheet }
import /site/src/palette/choices { Choices }
import /site/src/palette/conversion { Conversion }
import ./browser { Sighting }
import ./cases { draw_cases, family_passes }
import ./drawn { Family }

// Every pair that's painted has to be `protected`, by being measured or listed as unmeasured.
// Some families ask that it's `measured`, and some also that it's `exact`: no other pair is found.
pub type Standard = protected | measured | exact

// What's wrong with the pairs that were found in one stylesheet.
fn pair_faults(sheet: Sheet, sightings: [Sighting], standard: Standard) -> List<Text> {
  measured = sheet.pairs.measured.map(pair => (pair.text.color, pair.background.ink.color))
  var faults = List<Text>(), painted = Set<(Color, Color)>()
  for sighting in sightings {
    text = sighting.before.text else continue
    for background in sighting.before.backgrounds {
      painted.add((text, background))
      is_unmeasured =
        sheet.pairs.unmeasured.any(it => it.colors.has(text) and it.colors.has(background))
      if measured.has((text, background)) or (is_unmeasured and standard is :protected) { continue }
      faults.push("{text} on {background} wasn't found ({sighting.situation}).")
    }
  }

  for pair in sheet.pairs.measured {
    (text, background) = (pair.text.color, pair.background.ink.color)
    is_shown = pair.places().any(place => place.starts_with(".a"))
    if standard is :exact and is_shown and not painted.has((text, background)) {
      faults.push("{text} on {background} was found, but is never painted.")
    }
  }

  faults
}

// A color takes its group's value, except as an initial value, which is left as written.
fn may_become(sheet: Sheet, targets: Map<Color, Color>, was: Color, now: Color) -> Bool {
  targets.get(was) == now
    or (was == now
      and sheet.left_as_written.any(
        it => it.reason is :descriptor and colors.parse(it.text) == was
      ))
}

// What's wrong with the way that the new stylesheet is painted in one situation.
fn paint_faults(sheet: Sheet, conversion: Conversion, sighting: Sighting) -> List<Text> {
  (before, after, targets) = (sighting.before, sighting.after, conversion.merges.targets)
  change = "{before.label()} became {after.label()} ({sighting.situation})"
  (olds, news) = (before.colors(), after.colors())
  is_alike = (after.text is none) == (before.text is none) and news.size == olds.size
  if not is_alike
      or List.filled_by(olds.size, i => may_become(sheet, targets, olds[i], news[i])).has(false) {
    return ["{change}, which isn't what the palette says."]
  }

  (some(was), some(now)) = (before.text, after.text) else return []
  for i, background in before.backgrounds {
    for level in [3.0, 4.5] {
      if contrast(was, background) >= level and contrast(now, after.backgrounds[i]) < level {
        return ["{change}, and fell below {level}."]
      }
    }
  }

  []
}

pub fn passes(family: Family, standard: Standard) -> Bool {
  // A difference that's kept could hide a pair that was missed.
  cases = draw_cases(family, Choices { tolerance: 15.0, keeping: :nothing })
  shown = browser.show(cases.map(it => it.trial))
  changed =
    shown.count(sightings => sightings.any(it => it.before.is_pair() and it.after != it.before))
  family_passes(
    family,
    cases,
    changed,
    i => pair_faults(cases[i].sheet, shown[i], standard)
      + shown[i].flat_map(it => paint_faults(cases[i].sheet, cases[i].conversion, it)),
  )
}
