import ../css/sheet { Sheet }
import ../helpers { color }
import ../sample
import ./choices { Choices }
import ./conversion { Conversion }
import ./fixtures { converted, gray, groups_of, names_in }
import ./names { Name }

fn join_of(from: Str, into: Str) -> Join { Join { from: color(from), into: color(into) } }

fn names_after(source: Str, joins: List<Join>, choices: Choices = Choices {}) -> Text {
  names_in(source, Choices { ..choices, joins }).join(" ")
}

const grays = `.a{color:#333} .b{color:#333} .c{color:#444}`
const darker = join_of("#444", "#333")

test "a group takes the other's name and value, past the tolerance and whichever is used more" {
  expect names_after(grays, []) == "gray-800 gray-700"
  expect converted(grays, Choices { joins: [darker] }).css == """
    :root \{
      --gray-800: #333333; /* very dark gray */
    }
    .a\{color:var(--gray-800)} .b\{color:var(--gray-800)} .c\{color:var(--gray-800)}
    """
  expect converted(grays, Choices { joins: [join_of("#333", "#444")] }).variables
    == Map.of([color("#444")], it => (it, Text("gray-700")))
}

test "a group's own name doesn't follow it into the one that it joins" {
  var choices = Choices {}
  choices.names.give(color("#444"), "ink")
  expect names_after(grays, [darker], choices) == "gray-800 gray-800"
}

test "no other group takes the name that a join frees, or loses its number" {
  source = `a{fill:#333;stroke:#343434;color:#353535;caret-color:#444}`
  exact = Choices { tolerance: 0.0 }
  expect names_after(source, [], exact) == "gray-800 gray-800-2 gray-800-3 gray-700"
  expect names_after(source, [join_of("#333", "#444")], exact)
    == "gray-700 gray-800-2 gray-800-3 gray-700"
}

test "a join moves whichever groups have its values now" {
  source = grays + ` .d{color:#444} .e{color:#484848}`
  expect names_after(source, [each(darker, join_of("#484848", "#333"))])
    == "gray-800 gray-800 gray-800"
  expect names_after(source, [join_of("#333", "#484848")]) == "gray-700 gray-700 gray-700"
  expect names_after(source, [darker], Choices { tolerance: 0.0 }) == "gray-800 gray-800 gray-700-2"
}

test "joins are made in order" {
  source = grays + ` .d{color:#555}`
  lighter = join_of("#444", "#555")
  expect names_after(source, [join_of("#555", "#444"), darker]) == "gray-800 gray-800 gray-800"
  expect names_after(source, [darker, lighter]) == "gray-650 gray-650 gray-650"
  expect names_after(source, [lighter, darker]) == "gray-800 gray-800 gray-800"
}

test "a join that's made again counts once, as the latest" {
  other = join_of("#555", "#444")
  var choices = Choices { joins: [darker, other] }
  choices.add_join(darker)
  expect choices.joins == [other, darker]
}

// What comes of a join that has to leave the new stylesheet as it was.
fn effect_in(source: Str, join: Join, choices: Choices = Choices {}) -> Effect {
  conversion = converted(source, Choices { ..choices, joins: [join] })
  expect conversion.css == converted(source, choices).css
  conversion.attempts[0].effect
}

test "a join does nothing while a value is missing, or both are in one group" {
  expect effect_in(each(`a{color:#333;fill:#555}`, `a{color:#444;fill:#666}`), darker)
    is :value_missing
  expect effect_in(grays, darker, Choices { tolerance: 6.0 }) is :one_group
}

test "every rule but the tolerance can stop a join" {
  paler = join_of("#444", "#999")
  pale = ` .z{fill:#999}`
  expect effect_in(`a{color:#444;background:#fff}` + pale, paler) is :refused(:contrast(_, _))
  expect effect_in(`a{color:#444;background:#999}`, paler, Choices { keeping: :nothing })
    is :refused(:contrast(_, _))
  expect effect_in(`a{color:#444;background:url(a.png)}` + pale, paler)
    is :refused(:pinned(_, :unmeasured("a")))
  expect effect_in(`a{color:#444} a:hover{color:#999}`, paler) is :refused(:difference(_, _))
  expect effect_in(grays, darker, Choices { pinned: Set.of([darker.from]) })
    is :refused(:pinned(_, :marked_exact))
  expect effect_in(grays, darker, Choices { separate: Set.of([each(darker.from, darker.into)]) })
    is :refused(:locked(_, _))
  expect effect_in(`a{fill:#444;stroke:#4448}`, join_of("#4448", "#444")) is :refused(:opacity)

  greener = join_of("#c00", "#070")
  expect effect_in(`.error{fill:#c00} .ok{fill:#070}`, greener) is :refused(:locked(_, _))
  expect effect_in(`.error{fill:#c00} a{fill:#070}`, greener) is :refused(:hue(_))
  expect effect_in(`a{fill:#c00;stroke:#070}`, greener, Choices { keeps_hues: true })
    is :refused(:hue(_))
}

test "two joins that are each safe aren't both made if together they'd fail" {
  source = `a{color:#444;background:#fff} .z{fill:#666;stroke:#ccc}`
  (text, background) = (join_of("#444", "#666"), join_of("#fff", "#ccc"))
  expect names_after(source, [text, background]) == "gray-550 white gray-550 gray-200"
  expect names_after(source, [background, text]) == "gray-700 gray-200 gray-550 gray-200"
}

test "a card doesn't speak of a group that has joined another" {
  source = `.day{color:#727272;background:#fff} .night{color:#797979;background:#000} a{fill:#555}`
  sheet = Sheet(source)
  reasons = [List<Join>(), [join_of("#727272", "#555")]].map(
    joins => groups_of(sheet, Choices { joins }).sum(it => it.held_apart.size)
  )
  expect reasons == [1, 0]
}

test "in the sample, a join takes away one line and changes one name" {
  before = converted(sample.source)
  into = before.variables.keys().first_where(it => before.variables[it] == "gray-550")
    else panic("the sample has that name")
  after = converted(sample.source, Choices { joins: [Join { from: color("#6b7178"), into }] })
  expect (before.variables.size, after.variables.size) == (45, 44)
  expect after.css.lines()
    == before.css.replace(
      `.card-footer { color: var(--blue-gray-550)`,
      `.card-footer { color: var(--gray-550)`,
    )
      .lines()
      .filter(line => not line.starts_with("  --blue-gray-550:"))
}

// There are few enough of these that joins often meet, and that suggested names often clash.
type Pick = u8 where it <= 15

fn picked(pick: Pick) -> Color { gray(60 + pick / 2 * 20 + pick % 2 * 3) }

// Each color's value and name.
fn results(conversion: Conversion) -> Map<Color, (Color, Text)> {
  Map.of(conversion.names.keys(), it => (it, (conversion.merges.targets[it], conversion.names[it])))
}

test "each join changes just the group that joined, as a plain model says" (
  used: List<Pick>,
  named: List<(Pick, Pick)>,
  pinned: Pick,
  joins: List<(Pick, Pick)>,
  tolerance: Pick,
) {
  source = used.map(it => "a \{ fill: {picked(it)} }").join("\n")
  var choices = Choices { tolerance: F64(tolerance), pinned: Set.of([picked(pinned)]) }
  for (pick, name) in named {
    choices.names.give(picked(pick), Name("gray-{Int(name) * 50}"))
  }

  var model = results(converted(source, choices))
  for (from, into) in joins {
    choices.joins.push(Join { from: picked(from), into: picked(into) })
    if model.get(picked(from)) is some(own)
        and model.get(picked(into)) is some(other)
        and model.get(picked(pinned)) != own {
      model = Map.of(model.keys(), it => (it, if model[it] == own { other } else { model[it] }))
    }

    conversion = converted(source, choices)
    expect results(conversion) == model
    expect conversion.variables == Map.of(model.values(), it => it)
  }
}
