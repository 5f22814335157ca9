import ../helpers { color }

fn shift(from: Str, to: Str) -> Text { hue_shift(color(from), color(to))?.sentence() else "" }

fn change(from: Str, to: Str) -> Text { describe_change(color(from), color(to)) }

expect shift("#fff5f5", "#f5fff5") == "Its hue changes from red to green."
expect shift("#fff5f5", "#f7f7f7") == "It loses its tint of red."
expect shift("#777777", "#6c757d") == "It picks up a tint of blue."
expect shift("#2080e0", "#2060e0") == "Its blue hue leans more toward purple."
expect shift("#2060e0", "#2080e0") == "Its blue hue leans more toward teal."
expect shift("#e03020", "#e02040") == "Its red hue leans more toward magenta."

test "a change of lightness alone isn't a change of hue" {
  expect shift("#333", "#999") == ""
  expect shift("#cc0000", "#990000") == ""
}

expect change("#777", "#707070") == "2.8 darker"
expect change("#f7f7f7", "#fff5f5") == "3.5 more colorful"
expect change("#0000001a", "#00000026") == "opacity 10% to 15%"
expect visibility(0.94) == "too small to see"
expect visibility(0.96) == "barely visible"

test "a faint pink that turns faintly green is called out, and so is a pink that's all but lost" {
  expect shift("#f3f0f0", "#eef2f0") == "Its hue changes from red to green."
  expect shift("#ffd6d6", "#e6e0e0") == "It loses most of its red."
  expect shift("#e6e0e0", "#ffd6d6") == "It gets much more red."
}

// If a change can be seen with lightness left out, it has to be called out, in either direction.
fn expect_warning_if_visible(a: Color, b: Color) {
  for (from, to) in [(a, b), (b, a)] {
    seen = Lab(from).distance(Lab { ..Lab(to), lightness: Lab(from).lightness })
    if seen >= 2.0 {
      expect ("{from} to {to}", hue_shift(from, to)) is (_, some(_))
    }
  }
}

fn hsl(hue: Int, saturation: Int, lightness: Int) -> Color {
  color("hsl({hue} {saturation}% {lightness}%)")
}

test "every visible turn round the color wheel gets a warning" {
  (saturation, lightness) = (each(4, 12, 40, 100), each(10, 30, 50, 80, 95))
  for hue in 0..360 by 7 {
    for turned in [2, 3, 5, 7, 15, 60, 180] {
      expect_warning_if_visible(
        hsl(hue, saturation, lightness),
        hsl(hue + turned, saturation, lightness),
      )
    }
  }
}

test "every visible loss of two thirds of a color's saturation gets a warning" {
  (saturation, lightness) = (each(3, 12, 39, 75), each(10, 30, 50, 80, 95))
  for hue in 0..360 by 7 {
    expect_warning_if_visible(hsl(hue, saturation, lightness), hsl(hue, saturation / 3, lightness))
  }
}

test "a faint tint that turns plain gray can only be lost" {
  from = colors.rgb(each(236, 240, 243), each(237, 240, 244), each(235, 240, 243))
  expect hue_shift(from, color("#f0f0f0")) is none | some(:loses(_) | :fades(_))
}

test "any two colors can be compared, as a join may ask" (a: (u8, u8, u8), b: (u8, u8, u8)) {
  gray = colors.rgb(b.0, b.0, b.0)
  for from in [colors.rgb(a.0, a.1, a.2), colors.rgb(a.0, a.0, a.0 ^ (a.1 % 8))] {
    for to in [colors.rgb(b.0, b.1, b.2), gray] { expect not describe_change(from, to).is_empty() }
    expect hue_shift(from, gray) is none | some(:loses(_) | :fades(_))
    expect hue_shift(gray, from) is none | some(:gains(_) | :deepens(_))
  }
}
