import ../notation { color_spelled }

fn fits(text: Str) -> Bool {
  fits_hex(text, color_spelled(text) else panic("that isn't a color"))
}

test "a color fits if hex has its very numbers" {
  expect fits(
    each(
      "#1234",
      "tan",
      "RGB(1 /* a */ 2 3)",
      "rgba(1, 2, 3, .2)",
      "rgb(20% 40% 100% / 100%)",
      "hsl(210deg 50% 40%)",
      "hsla(0, 0%, 100%, 1)",
      "hwb(.5turn 20% 40%)",
      "color(srgb .2 .4 .6 / .8)",
    )
  )
}

test "a color doesn't fit hex if a channel is rounded, clamped, missing or can't be seen" {
  expect not fits(
    each(
      "rgb(1.5 2 3)",
      "rgb(300 0 0)",
      "rgba(1, 2, 3, .5)",
      "rgb(none 2 3)",
      "hsl(220 10% 98%)",
      "hsl(220 0% 40%)",
      "hsl(0 50% 100%)",
      "hwb(220 40% 60%)",
      "oklch(1 0 150)",
      "color(display-p3 .2 .4 .6)",
    )
  )
}

test "whole channels always fit" (red: u8, green: u8, blue: u8) {
  expect fits("rgb({red} {green} {blue})") and not fits("rgb({red} {green}.1 {blue})")
}
