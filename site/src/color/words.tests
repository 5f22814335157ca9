import ../helpers { color }

test "well-known colors get the words that people use" {
  for (text, expected) in [
    ("white", "white"),
    ("#fafafa", "nearly white"),
    ("#fff8f8", "reddish white"),
    ("#111", "nearly black"),
    ("gray", "medium gray"),
    ("#6c757d", "medium bluish gray"),
    ("red", "medium vivid red"),
    ("crimson", "medium vivid red"),
    ("#f2dede", "pale pink"),
    ("saddlebrown", "dark brown"),
    ("wheat", "pale beige"),
    ("orange", "light vivid orange"),
    ("olive", "medium olive"),
    ("#dff0d8", "pale green"),
    ("teal", "medium muted teal"),
    ("#334155", "dark grayish blue"),
    ("navy", "very dark vivid blue"),
    ("purple", "dark purple"),
    ("#e9e6f8", "pale purple"),
    ("hotpink", "light pink"),
    ("rgba(0, 0, 0, .15)", "black, 15% opaque"),
  ] {
    expect describe(color(text)) == expected
  }
}

expect hue_of(color("#777")) is none
expect hue_angle(color("hsl(200 100% 50%)")) == 200.0
expect hue_angle(color("hsl(100 100% 50%)")) == 100.0
expect hue_angle(color("hsl(340 100% 50%)")) == 340.0
