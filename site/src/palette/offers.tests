import ../sample
import ./choices { Choices }
import ./fixtures { converted_sheet }
import ./groups { list_groups }

test "each of the sample's groups is offered just what joining the next one does" {
  sheet = Sheet(sample.source)
  var choices = Choices { tolerance: 7.0 }
  var conversion = converted_sheet(sheet, choices)
  groups = list_groups(sheet, conversion)
  for at in 1..groups.size {
    own = list_groups(sheet, conversion).first_where(it => it.color == groups[at - 1].color)
      else panic("a group stays until it joins another")
    expect find_offer(own, own.name, sheet, conversion) is none
    offer = find_offer(own, groups[at].name, sheet, conversion) else panic("there was no offer")

    choices.add_join(offer.join)
    conversion = converted_sheet(sheet, choices)
    expect (offer.refusal is none) == (conversion.names[own.color] == groups[at].name)
  }

  expect conversion.has_joins() and conversion.attempts.any(it => it.effect is :refused(_))
}
