import json
import ../helpers { color }
import ./choices { Choices }

test "names are saved as a plain map, in the order that they were given" {
  saved = `"names":{"#eeeeee":"text","#333333":"text"}`
  choices = json.decode<Choices>("\{{saved}}")
  expect choices.names.by_color().keys() == [color("#eee"), color("#333")]
  expect json.encode(choices).contains(saved)
}

test "giving a name again is a change just if another was given since" {
  var names = GivenNames()
  for hex in ["#333", "#eee"] { names.give(color(hex), "text") }
  before = copy names
  names.give(color("#eee"), "text")
  expect names == before
  names.give(color("#333"), "text")
  expect names != before
}
