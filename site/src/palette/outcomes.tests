import ../color/contrast { Level, ratio_text }
import ../sample
import ./choices { Choices }
import ./fixtures { converted }

fn outcome_at(place: Str, source: Str, level: Level) -> Outcome {
  outcomes = list_outcomes(converted(source, Choices { level }))
  outcomes.first_where(it => it.pair.declared_in.has(place)) else panic("that pair wasn't found")
}

const tempting = ` .p{fill:#7a7a7a;stroke:#7a7a7a;caret-color:#7a7a7a}`
const tempted = `.a{color:#767676;background:#fff}` + tempting

test "with 7:1 chosen, a pair keeps the 4.5:1 that it met, and is still judged by 7:1" {
  outcome = outcome_at(".a", tempted, :enhanced)
  expect ratio_text(outcome.after) == "4.54" and outcome.verdict is :still_fails
}

test "with 3:1 chosen, a pair doesn't have to keep 4.5:1" {
  expect "{outcome_at(".a", tempted, :large).text}" == "#7a7a7a"
}

test "with 7:1 chosen, the sample's pairs keep 4.5:1" {
  place = each(".breadcrumb", ".banner-success", ".day.away", ".hint")
  expect outcome_at(place, sample.source, :enhanced).after >= 4.5
}

test "with 4.5:1 chosen, a pair keeps the 3:1 that it met" {
  source = `.a{color:#949494;background:#fff} .p{fill:#999;stroke:#999}`
  expect ratio_text(outcome_at(".a", source, :normal).after) == "3.03"
}

test "text in a rule that's nested in a list of selectors is listed, and keeps its contrast" {
  source = each(
    `#x,.a{&{color:#767676}} .a.b{color:#000;background:#fff}`,
    `.a,#x{&.b{color:#767676}} .a.b{color:#000;background:#fff}`,
    `:is(#x,.a){color:#767676} .a.b{color:#000;background:#fff}`,
  )
  outcomes = list_outcomes(converted(source + tempting))
  expect outcomes.map(it => "{it.pair.places()[0]} {it.pair.text.color} {ratio_text(it.after)}")
    == [".a.b #767676 4.54", ".a.b #000000 21.00"]
}
