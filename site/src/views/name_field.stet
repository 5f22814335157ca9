// The field in which a group is named.
import router
import ../palette/groups { Group }
import ../work

pub view NameField(group: Group) {
  var draft: Text? = none
  var problem: Text? = none

  task guard_draft {
    run while @draft is not none

    await router.ask_before_leaving("Leave without saving the name?")
  }

  fn save() {
    typed = copy (@draft else return)
    @problem = work.rename(group, typed)
    if @problem is none { @draft = none }
  }

  <div class="input">
    <span aria-hidden="true">"--"</span>
    <input
      aria-label="Name for {group.color}"
      aria-invalid={@problem is not none}
      spellcheck="false"
      autocapitalize="off"
      value={@draft else group.name}
      on.input={@draft = value}
      on.blur={save()}
      on.keydown.enter={save()}
      on.keydown.escape={(@draft, @problem) = (none, none)}
    />
  </div>
  if @problem is some(problem) {
    <p role="alert"><strong>{problem}</strong>" It's still --{group.name}."</p>
  }
}
