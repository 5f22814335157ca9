import ../helpers { color }

fn lab(lightness: F64, a: F64, b: F64) -> Lab { Lab { lightness, a, b } }

test "distances match Sharma's published table" {
  for (from, to, expected) in [
    (lab(50.0, 2.6772, -79.7751), lab(50.0, 0.0, -82.7485), 2.0425),
    (lab(50.0, 0.0, 0.0), lab(50.0, -1.0, 2.0), 2.3669),
    (lab(50.0, 2.49, -0.001), lab(50.0, -2.49, 0.0009), 7.1792),
    (lab(50.0, 2.49, -0.001), lab(50.0, -2.49, 0.0011), 7.2195),
    (lab(50.0, 2.5, 0.0), lab(73.0, 25.0, -18.0), 27.1492),
    (lab(60.2574, -34.0099, 36.2677), lab(60.4626, -34.1751, 39.4387), 1.2644),
    (lab(2.0776, 0.0795, -1.135), lab(0.9033, -0.0636, -0.5514), 0.9082),
  ] {
    expect from.distance(to).is_near(expected, 0.0001)
    expect to.distance(from).is_near(expected, 0.0001)
  }
}

expect Lab(color("red")).distance(lab(53.24, 80.09, 67.2)) < 0.01
expect distance(white, black).is_near(100.0, 0.001)
expect painted_on(color("#ff000080"), white) == color("#ff7f7f")

test "see-through whites differ, though they're the same on a white page" {
  expect distance(color("#ffffff20"), color("#ffffffc0")) > 40.0
}

test "the quick test rules out no pair that's close enough" (a: (u8, u8, u8), b: (u8, u8, u8)) {
  (first, second) = (Look(colors.rgb(a.0, a.1, a.2)), Look(colors.rgb(b.0, b.1, b.2)))
  expect first.may_be_within(second, first.distance(second))
}

test "the gap between two opaque colors is just their distance" (a: [u8; 3], b: [u8; 3]) {
  (first, second) = (colors.rgb(a[0], a[1], a[2]), colors.rgb(b[0], b[1], b[2]))
  expect gap_between(first, second) == distance(first, second)
}

test "the gap is the distance for neighboring grays too, where lightness is all that there is" {
  level = u8(each(0..255))
  (first, second) = (colors.rgb(level, level, level), colors.rgb(level + 1, level + 1, level + 1))
  expect gap_between(first, second) == distance(first, second)
}
