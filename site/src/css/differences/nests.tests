// Each box is shown by those of its selectors that have rules, and the page follows a bar.
fn boxes(selector: Str, others: List<Text>) -> Text {
  written = others + [Text(selector)]
  var nests = Nests(written)
  nest = nests.around(selector)
  shown = nest.boxes.map(box => box.filter(it => written.has(it)).sorted().join(", "))
  [shown[..nest.page_start], shown[nest.page_start..]]
    .map(part => part.filter(it => not it.is_empty()).join(" < "))
    .join(" | ")
}

test "a box is inside each other box that its selector begins with" {
  expect boxes(".card pre", [".card", "pre", "body", "html"])
    == ".card pre, pre < .card | body < html"
  expect boxes(".card-body > p", [".card", ".card-body"])
    == ".card-body > p < .card-body < .card | "
  expect boxes(".card__title--big", [".card", ".card__title", ".car"])
    == ".card__title--big < .card__title < .card | "
  expect boxes("a:hover:after", ["a", "a::after"]) == "a::after, a:hover:after < a | "
}

test "a box's own states and its siblings aren't behind it" {
  expect boxes(".tab.is-on", [".tab", ".is"]) == ".tab, .tab.is-on < .is | "
  expect boxes("a:focus-visible", ["a", "a:focus"]) == "a, a:focus-visible | "
  expect boxes(".btn.btn-big", [".btn"]) == ".btn, .btn.btn-big | "
  expect boxes("nav .a.b + p", ["nav", ".a", ".a.b"]) == "nav .a.b + p < nav | "
}

test "no box is counted twice" {
  expect boxes(".card:hover p", [".card"]) == ".card:hover p < .card | "
  expect boxes(".card .card-body", [".card"]) == ".card .card-body < .card | "
  expect boxes(".card-body .card-title", [".card", ".card-body"])
    == ".card-body .card-title < .card-body < .card | "
  expect boxes("body p", ["body"]) == "body p | body"
}

test "the page has the rules of a theme that the selector begins with" {
  page: List<Text> = ["body", ".dark body", "body.dark", "html.dark", ":root"]
  expect boxes("p", page) == "p | body < :root"
  expect boxes(".dark p", page) == ".dark p | .dark body, body, body.dark < :root, html.dark"
  expect boxes("html.dark p", page) == "html.dark p | .dark body, body < :root, html.dark"
}

test "nothing but the root is behind the body, and nothing is behind the root" {
  expect boxes("BODY", ["html"]) == " | BODY < html"
  expect boxes(":root", ["body", "html"]) == " | :root, html"
  expect boxes("body::before", ["body"]) == "body::before | body"
}
