// No merge brings a difference that reached the setting below it.
import colors { Color }
import ../../color/distance { black, distance, painted_on }
import ../choices { Choices, Keeping }
import ../fixtures { Offset, converted, declared_value }

// The value of each color, in the order of the source.
fn values_in(source: Str, choices: Choices = Choices {}) -> Text {
  converted(source, choices).merges.targets.values().map(it => "{it}").join(" ")
}

const keeping_nothing = Choices { keeping: :nothing }

test "a state that reached the setting stays apart" {
  source = `.pager{color:#fbfbfb} .pager:hover{color:#f5f5f5}`
    .replace(":hover", each(":hover", ".active"))
    .replace("color", each("color", "background"))
  expect values_in(source) == "#fbfbfb #f5f5f5"
  expect values_in(source, keeping_nothing) == "#fbfbfb #fbfbfb"
}

test "a state that didn't reach the setting merges, and so does another selector's color" {
  source = `.pager{color:#fbfbfb} .pager:hover{color:#f5f5f5}`
  expect values_in(source, Choices { keeping: :two }) == "#fbfbfb #fbfbfb"
  expect values_in(source.replace(".pager:hover", ".other:hover")) == "#fbfbfb #fbfbfb"
}

test "the colors of a surface may still join others" {
  source = `body{background:#fff} code{background:#f4f4f4} pre{background:#f3f3f3} .menu{background:#fefefe}`
  expect values_in(source) == "#ffffff #f4f4f4 #f4f4f4 #ffffff"
  expect values_in(source, keeping_nothing) == "#ffffff #ffffff #ffffff #ffffff"
}

test "a surface stays off the white of a page that has no background" {
  expect values_in(`code{background:#f4f4f4} .z{fill:#fff;stroke:#fff}`).starts_with("#f4f4f4 ")
}

test "an edge and a gradient are kept" {
  source = `pre{background:#1f2d3d;border:1px solid #1b2434} .bar{background:linear-gradient(#fff,#f2f2f2)}`
  expect values_in(source) == "#1f2d3d #1b2434 #ffffff #f2f2f2"
  expect values_in(source, keeping_nothing) == "#1f2d3d #1f2d3d #ffffff #ffffff"
}

test "a difference may shrink as far as the setting, and its group takes another value to stop there" {
  source = `.a{color:#fff} .a:hover{color:#f4f4f4} .z{fill:#f8f8f8;stroke:#f8f8f8}`
  expect values_in(source, Choices { tolerance: 1.0 }) == "#ffffff #f8f8f8 #f8f8f8"
  expect values_in(source, Choices { tolerance: 1.0, keeping: :two }) == "#ffffff #f4f4f4 #f4f4f4"
}

test "a color that's left as written holds its partner off, though it's merged elsewhere" {
  source = `a{background:linear-gradient(oklch(1 0 0),#f4f4f4)} body{background:#000} .z{fill:#fff;stroke:#fff}`
  expect values_in(source).starts_with("#f4f4f4 ")
}

test "the page can't take the color of a see-through box that's on it" {
  source = `body{background:#f4f4f4} p{background:#e8e8e880} .z{fill:#e8e8e8;stroke:#e8e8e8}`
  expect values_in(source).starts_with("#f4f4f4 ")
  expect values_in(source, keeping_nothing).starts_with("#e8e8e8 ")
}

// A box with one difference of each kind, all near white. Its hover color is a see-through black.
data Box { background: Offset, hover: Offset, border: Offset, stops: (Offset, Offset) }

fn near_white(offset: Offset) -> Color { colors.rgb(255 - offset, 255 - offset, 255 - offset / 2) }

// The two colors of each difference, as they're painted once `value` has replaced each color.
fn Box.differences(self, page: Color, value: fn(Color) -> Color) -> List<(Color, Color)> {
  (behind, background) = (value(page), value(near_white(@background)))
  hover = painted_on(value(black.with_alpha(@hover)), behind)
  (border, from, to) =
    (value(near_white(@border)), value(near_white(@stops.0)), value(near_white(@stops.1)))
  [
    (hover, background), (background, behind), (hover, behind), (border, background),
    (border, hover), (from, to), (from, background), (to, background),
  ]
}

test "each difference that reached the setting still does, in the text that comes out" (
  boxes: List<Box>,
  page: Offset,
  tolerance: Offset,
  keeping: Keeping,
) {
  minimum = keeping.gap else return
  var source = "body \{ background: {near_white(page)} }\n"
  for i, box in boxes {
    source.add("""
      .b{i} \{ background: {near_white(box.background)}; border: solid {near_white(box.border)} }
      .b{i}:hover \{ background-color: {black.with_alpha(box.hover)} }
      .b{i} p \{ background: linear-gradient({near_white(box.stops.0)}, {near_white(box.stops.1)}) }
      """)
  }

  conversion = converted(source, Choices { tolerance: F64(tolerance) / 2.0, keeping })
  for box in boxes {
    afters = box.differences(near_white(page), it => if it.alpha() == 0 {
      it
    } else {
      declared_value(conversion.css, "--{conversion.names[it]}")
    })

    for i, (a, b) in box.differences(near_white(page), it => it) {
      if distance(a, b) >= minimum { expect distance(afters[i].0, afters[i].1) >= minimum }
    }
  }
}
