import ../helpers { color }

expect color_spelled(each("RED", "#f00", "rgb(255/**/0/* ) */0)", "rgb(255,\r\n\t0, 0)"))
  == color("red")

test "a color with anything beside it, or with a part missing, isn't one" {
  text = each(
    "",
    " red",
    "red ",
    "red;",
    "red/**/",
    "/**/red",
    "r/**/ed",
    "red red",
    "f00",
    "rgb(255 0 0",
    "rgb(255 0 0 /*)",
  )
  expect color_spelled(text) is none
}

expect color_spelled(each("rgb(100%, 0, 0)", "rgba(255, 0, 0%, 1)", "HSL(0, 100, 50%)")) is none

expect color_spelled(each("rgb(100% 0 0)", "rgba(255, 0, 0, 100%)", "hsl(0 100 50)"))
  == color("red")
