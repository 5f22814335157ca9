// One of the original colors: what becomes of it, where it's used, and how to hold it back.
import colors { Color }
import icons { Icon }
import ../color/change { visibility }
import ../color/words { describe }
import ../palette/groups { Member }
import ../work
import ./meaning_field { MeaningField }
import ./swatch { Swatch }

pub view ColorRow(color: Color) {
  target = work.conversion.merges.targets.get(color) else return
  member = Member(color, target, work.sheet.use_count(color))

  <li class="original">
    <div class="before-after">
      <Swatch class="half" color={color}/><Swatch class="half" color={target}/>
    </div>
    <div class="story">
      <p class="was"><strong>{describe(color)}</strong>" "<span class="hex">"{color}"</span></p>
      <p class="becomes">
        "Becomes "<span class="hex">"--{work.conversion.names[color]}"</span>
        if color == target {
          ". {member.change()}"
        } else {
          ", {describe(target)}. {member.change()}"
        }
      </p>
      if member.shift is some(shift) {
        <p class="note flag"><Icon name={icons.triangle_alert}/>{shift.sentence()}</p>
        seen = work.choices.vision.gap(color, target)
        <p class="seen">"To you, the change is about ΔE {seen.to_fixed(1)}, {visibility(seen)}."</p>
      }
      <Uses color={color}/>
    </div>
    <Holds color={color}/>
  </li>
}

const uses_at_first = 3

view Uses(color: Color) {
  var shows_all = false
  uses = work.sheet.uses.get(color) else return
  shown = if @shows_all { uses.size } else { min(uses.size, uses_at_first) }

  <ul class="uses muted">
    for use in uses[..shown] key use.value.start {
      <li>
        "Line {use.value.line}: "
        <span class="hex">"{use.selector} \{ {use.property}: {use.value.text} }"</span>
      </li>
    }
    if shown < uses.size {
      <li>
        <button class="link" on.click={@shows_all = true}>"Show all {uses.size} places"</button>
      </li>
    }
  </ul>
}

view Holds(color: Color) {
  <div class="holds">
    <MeaningField color={color}/>
    <label>
      <input
        type="checkbox"
        aria-label="Keep separate {color}"
        checked={work.choices.separate.has(color)}
        on.change={work.change(it => include(edit it.separate, color, checked))}
      />
      "Keep separate"
    </label>
    <label>
      <input
        type="checkbox"
        aria-label="Keep exact value {color}"
        checked={work.choices.pinned.has(color)}
        on.change={work.change(it => include(edit it.pinned, color, checked))}
      />
      "Keep exact value"
    </label>
  </div>
}

fn include(edit set: Set<Color>, color: Color, is_included: Bool) {
  if is_included { set.add(color) } else { set.swap_remove(color) }
}
