// The field in which a group is named, or joined to another by taking its name.
import icons { Icon }
import router
import ../palette/groups { Group }
import ../palette/joins { Join }
import ../palette/offers { Offer, find_offer }
import ../work

var escapes = 0

// An offer may appear just as the focus leaves its field, so Escape has to work from anywhere.
pub fn drop_offers() { @escapes += 1 }

pub view NameField(group: Group, on.join: Join) {
  var draft: Text? = none
  var problem: Text? = none
  var is_typing = false
  live offer = if @draft is some(typed) and not @is_typing {
    find_offer(group, typed, work.sheet, work.conversion)
  } else {
    none
  }

  task guard_draft {
    run while @draft is not none

    await router.ask_before_leaving("Leave without saving the name?")
  }

  task drop_offer {
    restart on @escapes

    if @offer is not none { cancel() }
  }

  fn cancel() { (@draft, @problem) = (none, none) }

  fn save() {
    typed = copy (@draft else return)
    @is_typing = false
    @problem = work.rename(group, typed)
    if @problem is none { @draft = none }
  }

  <div class="input">
    <span aria-hidden="true">"--"</span>
    <input
      aria-label="Name for {group.color}"
      aria-invalid={@problem is not none}
      spellcheck="false"
      autocapitalize="off"
      value={@draft else group.name}
      on.input={(@draft, @is_typing) = (value, true)}
      on.blur={save()}
      on.keydown.enter={save()}
      on.keydown.escape={cancel()}
    />
  </div>
  if @problem is some(problem) {
    <p role="alert"><strong>{problem}</strong>" It's still --{group.name}."</p>
  }
  if @offer is some(offer) {
    <JoinOffer offer={offer} on.accept={on.join(offer.join)}/>
  }
}

view JoinOffer(offer: Offer, on.accept) {
  <div class="offer" role="status">
    if offer.refusal is some(reason) {
      <p class="note"><Icon name={icons.shield_check}/>"It can't join --{offer.name}: {reason}."</p>
    } else {
      <button class="small primary" on.click={on.accept()}>"Join --{offer.name}"</button>
      <p>{offer.summary()}</p>
      if offer.warning() is some(warning) {
        <p class="note flag"><Icon name={icons.triangle_alert}/>{warning}</p>
      }
    }
  </div>
}
