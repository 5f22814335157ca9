// A dialog that goes through a group's colors one by one.
import colors { Color }
import widgets/dialog
import ../palette/groups { Group }
import ./color_row { ColorRow }

// The colors are noted as it opens, so that one stays in view after it's split from its group.
type Inspected { name: Text, colors: List<Color> }

var inspected: Inspected? = none

// The group's own value comes first, and then the changes, from the largest down.
pub fn inspect(group: Group) {
  changed =
    group.members.reversed().map(member => member.color).filter(color => color != group.color)
  @inspected = Inspected { name: group.name, colors: [group.color] + changed }
}

pub view Inspector() {
  shown = @inspected else return

  <dialog.Dialog class="inspector" aria-labelledby="inspected" on.close={@inspected = none}>
    <div class="row">
      <h2 id="inspected">"The colors behind --{shown.name}"</h2>
      <button class="end" on.click={@inspected = none}>"Done"</button>
    </div>
    <ul class="rows">
      for color in shown.colors key color.rgba { <ColorRow color={color}/> }
    </ul>
  </dialog.Dialog>
}
