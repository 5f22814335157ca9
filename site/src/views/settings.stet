// The controls that decide how far merging goes.
import ../color/change { visibility }
import ../color/contrast { Level }
import ../color/vision { Vision }
import ../palette/choices { Keeping, max_tolerance }
import ../work

pub view Settings() {
  live tolerance = work.choices.tolerance

  <aside aria-label="Settings">
    <div class="setting">
      <div class="row">
        <label for="tolerance">"Tolerance"</label>
        <output class="end" for="tolerance">"ΔE {@tolerance.to_fixed(1)}"</output>
      </div>
      <input
        id="tolerance"
        type="range"
        min="0"
        max={max_tolerance}
        step="0.5"
        value={@tolerance}
        on.input={work.set_tolerance(value)}
      />
      <small>
        "At most, a change will be {visibility(@tolerance)}"
        if work.conversion.has_joins() { ", unless you joined it by hand" }
        ". ΔE is how different two colors look."
      </small>
    </div>
    <div class="setting">
      <strong id="level">"Contrast to protect"</strong>
      <div class="segmented" role="group" aria-labelledby="level">
        for level in Level.all {
          <button
            aria-pressed={work.choices.level == level}
            on.click={work.change(it => it.level = level)}
          >
            {level.label}
          </button>
        }
      </div>
      <small>
        "{work.choices.level.purpose}."
        if work.choices.level is not :large { " Lower levels are kept too." }
      </small>
    </div>
    <div class="setting">
      <strong id="keeping">"Differences to keep"</strong>
      <div class="segmented" role="group" aria-labelledby="keeping">
        for keeping in Keeping.all {
          <button
            aria-pressed={work.choices.keeping == keeping}
            on.click={work.change(it => it.keeping = keeping)}
          >
            {keeping.label}
          </button>
        }
      </div>
      <small>
        if work.choices.keeping is :nothing {
          "Merges may erase a state, a surface, an edge or a gradient."
        } else {
          "States, surfaces, edges and gradients that differ this much still will."
        }
      </small>
    </div>
    <div class="setting">
      <label>
        <input
          type="checkbox"
          role="switch"
          checked={work.choices.keeps_hues}
          on.change={work.change(it => it.keeps_hues = checked)}
        />
        "Keep hues apart"
      </label>
      <small>"Refuses every merge that would get a hue warning."</small>
    </div>
    <div class="setting">
      <label for="vision">"Your color vision"</label>
      <select
        id="vision"
        value={work.choices.vision}
        on.change={work.change(it => it.vision = value)}
      >
        for vision in Vision.all {
          <option value={vision.name}>"{vision.label} ({vision.term})"</option>
        }
      </select>
      <small>"Shapes the warnings, and not the merges."</small>
    </div>
  </aside>
}
