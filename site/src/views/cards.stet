// The palette, as a card for each name.
import icons { Icon }
import ../color/words { describe }
import ../palette/groups { Group, JoinNote }
import ../palette/joins { Join }
import ../work
import ./inspector { inspect }
import ./name_field { NameField }
import ./swatch { Swatch }

pub view Cards() {
  // The card that had the focus goes, so the one that it joined gets it.
  fn make(join: Join) {
    work.change(it => it.add_join(join))
    Window.focus("group-{join.into.rgba}")
  }

  <ul>
    for group in work.groups { <Card group={group} on.join={make(value)}/> }
  </ul>
}

view Card(group: Group, on.join: Join) {
  shifts = group.shifted().size

  <li class="group" id="group-{group.color.rgba}" tabindex="-1">
    <Swatch class="face" color={group.color}/>
    <div class="originals">
      for member in group.members { <Swatch class="sliver" color={member.color}/> }
    </div>
    <div class="about">
      <NameField group={group} on.join={on.join(value)}/>
      <p class="words">
        <strong>{describe(group.color)}</strong>" "<span class="hex">"{group.color}"</span>
      </p>
      <p class="summary muted">{group.summary()}</p>
      if group.meaning is some(meaning) {
        <p class="note"><Icon name={icons.lock}/>"Locked as {meaning}"</p>
      }
      if shifts > 0 {
        <p class="note flag">
          <Icon name={icons.triangle_alert}/>{shifts.with_noun("hue change", "hue changes")}
        </p>
      }
      for note in group.joins { <Joined note={note}/> }
      for reason in group.held_apart {
        <p class="note"><Icon name={icons.shield_check}/>{reason}</p>
      }
      <button class="small review" aria-label="Review --{group.name}" on.click={inspect(group)}>
        "Review"
      </button>
    </div>
  </li>
}

view Joined(note: JoinNote) {
  <div class="note join">
    <Icon name={if note.is_refused { icons.shield_check } else { icons.merge }}/>
    <div>
      <p>{note.text}</p>
      <button
        class="link"
        aria-label="Take back the join of {note.join.from} to {note.join.into}"
        on.click={work.change(it => it.take_back(note.join))}
      >
        "Take back"
      </button>
    </div>
  </div>
}
