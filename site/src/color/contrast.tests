import ../helpers { color }

fn ratio(text: Str, background: Str) -> Text {
  ratio_text(contrast(color(text), color(background)))
}

expect ratio("black", "white") == "21.00"
expect ratio("white", "white") == "1.00"
expect ratio("#767676", "white") == "4.54"
expect ratio("white", "#777") == "4.47"
expect ratio("red", "white") == "3.99"
expect ratio("#00000088", "white") == "4.47"
expect ratio_text(4.4999) == "4.49"
