import ../helpers { color }

fn confused(vision: Vision, texts: [Str]) -> List<Text> {
  vision.look_alikes(texts.map(color)).map(pair => "{pair.first} {pair.second}")
}

test "each kind of vision confuses its own colors" {
  expect confused(:deutan, ["#c0392b", "#2255cc", "#5f7a1e"]) == ["#c0392b #5f7a1e"]
  expect confused(:tritan, ["#c0392b", "#2255cc", "#5f7a1e"]) == []
  expect confused(:protan, ["#2255cc", "#9933cc"]) == ["#2255cc #9933cc"]
  expect confused(:tritan, ["#20a060", "#2098a0"]) == ["#20a060 #2098a0"]
  expect confused(:mono, ["red", "#7f7f7f", "black"]) == ["#ff0000 #7f7f7f"]
}

test "colors that are close for everyone aren't look-alikes" (vision: Vision) {
  expect confused(vision, ["#c0392b", "#c23a2a"]) == []
}

test "grays look the same to everyone" (vision: Vision, a: u8, b: u8) {
  (first, second) = (colors.rgb(a, a, a), colors.rgb(b, b, b))
  expect vision.gap(first, second).is_near(distance(first, second), 0.01)
}
