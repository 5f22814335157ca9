// The distances here were worked out by a separate program.
import ../sample
import ./choices { Choices }
import ./fixtures { converted, converted_sheet }

fn rows(source: Str, choices: Choices = Choices {}) -> List<Text> {
  sheet = Sheet(source)
  list_differences(sheet, converted_sheet(sheet, choices), choices).map(row => {
    kinds = row.places(sheet).map(it => it.0.name).join(" ")
    "{kinds} {gap_text(row.before)} {gap_text(row.after)} {row.verdict()}"
  })
}

test "a state is listed at any setting, and is lost if it ends under 1" {
  source =
    `.pager{color:#fbfbfb} .pager:hover{color:#f5f5f5}`.replace(":hover", each(":hover", ".active"))
  expect rows(source) == ["state 1.2 1.2 Kept"]
  expect rows(source.replace("color", "background"))
    == ["state 1.2 1.2 Kept", "surface 2.0 2.0 Kept"]
  expect rows(source, Choices { keeping: each(:two, :nothing) }) == ["state 1.2 0.0 Lost"]
}

expect rows(`.pager{color:#fbfbfb} .other:hover{color:#f5f5f5}`) == []

test "surfaces, edges and gradients are listed, smallest first" {
  expect rows(
    `body{background:#fff} code{background:#f4f4f4} pre{background:#f3f3f3} .menu{background:#fefefe}`
  ) == ["surface 2.2 2.2 Kept", "surface 2.4 2.2 Kept"]
  expect rows(
    `pre{background:#1f2d3d;border:1px solid #1b2434} .bar{background:linear-gradient(#fff,#f2f2f2)}`
  )[..2] == ["surface gradient 2.6 2.6 Kept", "edge 3.6 3.6 Kept"]
}

test "a row gives the difference before and after" {
  source = `.a{color:#fff} .a:hover{color:#f4f4f4} .z{fill:#f8f8f8;stroke:#f8f8f8}`
  expect rows(source, Choices { tolerance: 1.0 }) == ["state 2.2 1.4 Kept"]
}

fn name_count(source: Str, choices: Choices = Choices {}) -> Int {
  converted(source, choices).variables.size
}

test "each theme has its own row" {
  source = `:root{--bg:#fff;--soft:#f4f4f4} @media (prefers-color-scheme:dark){:root{--bg:#111;--soft:#1a1a1a}} body{background:var(--bg)} code{background:var(--soft)}`
  expect rows(source) == ["surface 2.2 2.2 Kept", "surface 2.6 2.6 Kept"]
  expect (name_count(source), name_count(source, Choices { keeping: :nothing })) == (4, 2)
}

test "see-through colors are measured over the page" {
  source =
    `body{background:#fff} tr{background:rgba(0,0,0,.03)} tr:hover{background:rgba(0,0,0,.06)}`
  expect rows(source)[0] == "state 1.4 1.4 Kept"
  expect (name_count(source), name_count(source, Choices { keeping: :nothing })) == (3, 2)
}

test "two values have one row, with the figures of their smallest difference" {
  // These are #eeeeee and #dddddd on white, and #4f4f4f and #4a4a4a on #555555.
  links = `a,.dim a{color:#0001} a:hover,.dim a:hover{color:#0002} `
  exact = Choices { tolerance: 0.0 }
  expect rows(links, exact) == ["state 3.7 3.7 Kept"]
  expect rows(links + `.dim{background:#555}`, exact).filter(it => it.starts_with("state"))
    == ["state 1.7 1.7 Kept"]
}

// Seven differences in the sample that its merges used to erase.
const erased = [
  "state .pager:hover against .pager",
  "state input:disabled against input",
  "surface code against the page",
  "surface blockquote against the page",
  "surface .btn against the page",
  "edge pre",
  "edge .badge-new",
]

fn places_in_sample(choices: Choices, verdict: Str) -> List<Text> {
  sheet = Sheet(sample.source)
  list_differences(sheet, converted_sheet(sheet, choices), choices)
    .filter(row => row.verdict() == verdict)
    .flat_map(row => row.places(sheet))
    .flat_map(((kind, labels)) => labels.map(label => "{kind.name} {label}"))
}

test "the sample loses no difference, and has at most 55 names" {
  expect places_in_sample(Choices {}, "Lost") == []
  kept = places_in_sample(Choices {}, "Kept")
  expect erased.filter(it => not kept.has(it)) == []
  expect name_count(sample.source) <= 55
}

test "with None the sample has 38 names, and loses seven differences that it otherwise keeps" {
  lost = places_in_sample(Choices { keeping: :nothing }, "Lost")
  expect erased.filter(it => not lost.has(it)) == []
  expect name_count(sample.source, Choices { keeping: :nothing }) == 38
}

test "the count of lost rows agrees with the list, which has them first" {
  sheet = Sheet(sample.source)
  let_go = Set.of(sheet.differences.keys()[..5].map(it => it.values()))
  choices = Choices { keeping: each(:nothing, :one, :three), tolerance: each(2.0, 15.0), let_go }
  conversion = converted_sheet(sheet, choices)
  (listed, lost) =
    (list_differences(sheet, conversion, choices), count_lost(sheet, conversion, choices))
  expect listed[..lost].all(row => row.is_lost()) and not listed[lost..].any(row => row.is_lost())
}
