// The differences that are easy to miss without full color vision.
import colors { Color }
import ../color/vision { LookAlike }
import ../color/words { describe }
import ../work
import ./color_row { ColorRow }
import ./swatch { Swatch }

const most_look_alikes = 40

pub view Hues() {
  live look_alikes = work.choices.vision.look_alikes(work.groups.map(group => group.color))

  <div class="pane" tabindex="-1">
    <hgroup>
      <h2>"Merges that change a hue"</h2>
      <p>
        if work.hue_changes.is_empty() {
          "No merge changes a hue enough to notice."
        } else {
          "Other people may notice these. If a tint was deliberate, keep its color separate."
        }
      </p>
    </hgroup>
    <ul class="rows">
      for member in work.hue_changes row_height 150 { <ColorRow color={member.color}/> }
    </ul>
    <hgroup>
      <h2>"Names that may look alike to you"</h2>
      <p>
        if @look_alikes.is_empty() {
          "None were found for {work.choices.vision.term}."
        } else {
          "These are close with {work.choices.vision.term}, but plainly different to most people. Don't use one for the other."
        }
      </p>
    </hgroup>
    <ul class="rows">
      for i, pair in @look_alikes key i {
        if i < most_look_alikes { <LookAlikeRow pair={pair}/> }
      }
    </ul>
    if @look_alikes.size > most_look_alikes {
      <p class="muted">"These are the closest {most_look_alikes} of {@look_alikes.size}."</p>
    }
  </div>
}

view LookAlikeRow(pair: LookAlike) {
  <li class="look-alike">
    <Named color={pair.first}/>
    <Named color={pair.second}/>
    <span class="gap">
      "ΔE {pair.seen_gap.to_fixed(1)} to you, {pair.gap.to_fixed(1)} to most people"
    </span>
  </li>
}

view Named(color: Color) {
  name = work.conversion.variables.get(color) else return

  <div class="named">
    <Swatch class="patch" color={color}/>
    <div><strong>{describe(color)}</strong><div class="hex">"--{name}"</div></div>
  </div>
}
