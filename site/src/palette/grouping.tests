import ../css/painting/shades { Ink, Shade }
import ../css/pairs/pairs { Pair }
import ../helpers { color }
import ./merges { Locks, Pin }
import ./names { Name }

const usual = Limits { tolerance: 3.0, level: :normal }

// The colors are given from the most used to the least.
fn grouped(texts: [Str], limits: Limits) -> Grouping {
  group(List.filled_by(texts.size, i => Counted { color: color(texts[i]), uses: 100 - i }), limits)
}

fn targets(texts: [Str], limits: Limits) -> Text {
  grouped(texts, limits).merges.targets.values().map(it => "{it}").join(" ")
}

fn pair(text: Str, background: Str) -> Pair {
  Pair {
    text: Ink { color: color(text) },
    background: Shade { ink: Ink { color: color(background) } },
    declared_in: ["a"],
  }
}

test "close colors take the value that's used most" {
  expect targets(["#333", "#fff", "#343434", "#fefefe"], usual) == "#333333 #ffffff #333333 #ffffff"
}

test "a chain of close colors doesn't drift past the tolerance" {
  expect targets(["#707070", "#767676", "#7c7c7c"], usual) == "#707070 #707070 #7c7c7c"
}

test "a color between two groups joins the nearer" {
  expect targets(["#707070", "#7a7a7a", "#767676"], usual) == "#707070 #7a7a7a #7a7a7a"
}

expect targets(["#000", "#000000fe"], usual) == "#000000 #000000fe"

test "a see-through color and an opaque one aren't merged, even if that's proposed" {
  (solid, nearly, less) = (color("#000"), color("#000000fe"), color("#000000fd"))
  var merges = Merges([solid, nearly, less], usual)
  expect not merges.merge(solid, nearly)
  expect not merges.merge(nearly, solid)
  expect merges.merge(less, nearly)
}

test "a color with just enough contrast stays, and the common one comes to it" {
  limits = Limits { ..usual, pairs: [pair("#767676", "#fff")] }
  expect targets(["#777", "#fff", "#767676"], limits) == "#767676 #ffffff #767676"
}

test "two merges that are each safe aren't both made if together they'd fail" {
  // #747474 on white is 4.67. Moving either color leaves 4.5 or more, and moving both leaves 4.43.
  limits = Limits {
    ..usual,
    pairs: [pair("#747474", "#fff")],
    pins: Map.of(["#767676", "#fcfcfc"], it => (color(it), Pin.marked_exact)),
  }

  texts = ["#767676", "#fcfcfc", "#747474", "#fff"]
  expect targets(texts, limits) == "#767676 #fcfcfc #767676 #ffffff"
  expect grouped(texts, limits).refusals[color("#fff")][0].obstacle is :contrast(_, ratio)
    and ratio.is_near(4.43, 0.01)
}

test "a pair that had already failed doesn't stop a merge" {
  expect targets(["#888", "#868686"], Limits { ..usual, pairs: [pair("#868686", "#fff")] })
    == "#888888 #888888"
}

test "two meanings don't meet by way of a color that has none" {
  meanings = Map.of(
    [("#343434", "error"), ("#353535", "success")],
    it => (color(it.0), Set.of([Name(it.1)])),
  )
  limits = Limits { ..usual, locks: Locks { meanings } }
  expect targets(["#333", "#343434", "#353535"], limits) == "#333333 #333333 #353535"
}

test "hues can be kept" {
  wide = Limits { ..usual, tolerance: 6.0 }
  expect targets(["#f7f7f7", "#fff5f5"], wide) == "#f7f7f7 #f7f7f7"
  expect targets(["#f7f7f7", "#fff5f5"], Limits { ..wide, keeps_hues: true }) == "#f7f7f7 #fff5f5"
}

test "a color that has a meaning keeps its hue, and doesn't tint the page either" {
  var limits = Limits { ..usual, tolerance: 6.0 }
  limits.locks.meanings[color("#fff5f5")] = Set.of([Name("error")])
  expect targets(["#f7f7f7", "#fff5f5"], limits) == "#f7f7f7 #fff5f5"
}

test "a faint watermark isn't merged into its own background" {
  expect targets(["#fff", "#f6f6f6"], Limits { ..usual, pairs: [pair("#f6f6f6", "#fff")] })
    == "#ffffff #f6f6f6"
}
