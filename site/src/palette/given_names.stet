// The names that the designer has given, and the rule that the group named last gets the name.
//
// A name belongs to a color, and is remembered while another stylesheet is open. So two colors may
// have one name, and may then meet in one stylesheet. The order of giving settles which has it.
import colors { Color }
import ./names { Name }

// The last to be given is last.
pub type GivenNames { given: Map<Color, Name> }

pub fn GivenNames.new() -> GivenNames { GivenNames { given: Map() } }

pub fn GivenNames.by_color(self) -> read Map<Color, Name> { @given }

// A Map's own `==` ignores its order. Typing a name again may change just that, and Undo has to see
// it.
GivenNames is Equal {
  fn equals(self, other: GivenNames) -> Bool {
    @given == other.given and @given.keys() == other.given.keys()
  }
}

// They're saved as a plain map, in order.
pub GivenNames is StandIn {
  As = Map<Color, Name>

  fn stand_in(self) -> Map<Color, Name> { @given }

  fn from_stand_in(take given: Map<Color, Name>) -> GivenNames? { GivenNames { given } }
}

pub fn GivenNames.give(edit self, color: Color, name: Name) {
  // Setting a key that's already there would leave it in its old place.
  @given.retain((other, _) => other != color)
  @given[color] = name
}

pub fn GivenNames.forget(edit self, is_forgotten: fn(Color, Name) -> Bool) {
  @given.retain((color, name) => not is_forgotten(color, name))
}

// The name of each group that gets one, by the group's value. `targets` has each color's group.
pub fn GivenNames.for_groups(self, targets: Map<Color, Color>) -> Map<Color, Name> {
  // A group wants the name of its own value, or else the first that one of its colors was given.
  var wanted = Map<Color, Name>()
  for color, name in @given {
    leader = targets.get(color) else continue
    if color == leader or not wanted.has(leader) { wanted[leader] = name }
  }

  // Of the groups that want one name, the one named last gets it.
  var winners = Map<Name, Color>()
  for color, name in @given {
    leader = targets.get(color) else continue
    if wanted[leader] == name { winners[name] = leader }
  }

  wanted.retain((leader, name) => winners[name] == leader)
  wanted
}
