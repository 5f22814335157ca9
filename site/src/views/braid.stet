// A picture of the whole conversion. Each color is a thread, which runs from its place in the
// stylesheet down to the name that replaces it.
import colors { Color }
import ../color/contrast { contrast }
import ../color/distance { painted_on, white }
import ../color/words { describe, family }
import ../palette/groups { Group }

// `from` and `to` count places from the left, along the top and the bottom.
data Thread { key color: Color, from: Int, to: Int }

fn threads(originals: [Color], groups: [Group]) -> List<Thread> {
  var places = Map<Color, Int>()
  for to, member in groups.flat_map(group => group.members) { places[member.color] = to }
  List.filled_by(originals.size, from => Thread {
    color: originals[from],
    from,
    to: places[originals[from]],
  })
}

pub view Braid(originals: [Color], groups: [Group]) {
  <div
    class="braid"
    role="img"
    aria-label="The stylesheet's colors, each running to the name that replaces it"
  >
    <svg viewBox="0 0 {originals.size} 100" preserveAspectRatio="none">
      for thread in threads(originals, groups) {
        (from, to) = (thread.from, thread.to)
        <path
          fill="{thread.color}"
          d="M {from} 0 v 12 C {from} 56 {to} 56 {to} 100 h 1 C {to + 1} 56 {from + 1} 56 {from + 1} 12 V 0 Z"
        />
      }
    </svg>
    <div class="ends">
      for group in groups {
        shown = painted_on(group.color, white)
        <div
          class="knot"
          class.on-dark={contrast(white, shown) >= 4.5}
          style.flex-grow={group.members.size}
          style.background-color="{shown}"
          data-tip="--{group.name}: {describe(group.color)}"
        >
          <span>{family(shown)}</span>
        </div>
      }
    </div>
  </div>
}
