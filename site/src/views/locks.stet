// Every lock in one place.
import colors { Color }
import widgets/combobox { MultiSelect, Option }
import ../color/words { describe }
import ../palette/block { in_palette_order }
import ../palette/meanings { only_meaning, sources_of }
import ../palette/names { read_name }
import ../work
import ./meaning_field { MeaningField }
import ./swatch { Swatch }

pub view Locks() {
  <div class="pane">
    <hgroup>
      <h2>"Meanings"</h2>
      <p>
        "Colors with different meanings never share a name, and a color with a meaning keeps its hue. The first ones are guessed from your selectors, so check them. To add a color, type its hex code, its words or a selector."
      </p>
    </hgroup>
    for meaning in work.choices.all_meanings() { <Meaning meaning={meaning}/> }
    <NewMeaning/>
    <SeveralMeanings/>
    <hgroup>
      <h2>"Single colors"</h2>
      <p>
        "A separate color shares its name with no other. An exact one keeps its value, but others may join it."
      </p>
    </hgroup>
    <Picker
      label="Separate"
      chosen={work.choices.separate}
      on.change={work.change(it => it.separate = value)}
    />
    <Picker
      label="Exact"
      chosen={work.choices.pinned}
      on.change={work.change(it => it.pinned = value)}
    />
  </div>
}

view Meaning(meaning: Str) {
  live holders =
    Set.of(work.meanings.keys().filter(color => only_meaning(color, work.meanings) == meaning))

  <Picker
    label={meaning}
    chosen={@holders}
    on.change={
      before = copy @holders
      work.change(it => it.reassign(meaning, before, value))
    }
  >
    if work.choices.own_meanings.any(own => own == meaning) {
      <button
        class="link"
        aria-label="Remove {meaning}"
        on.click={work.change(it => it.remove_meaning(meaning))}
      >
        "Remove"
      </button>
    }
  </Picker>
}

view NewMeaning() {
  var typed = ""
  var problem = ""

  fn add() {
    meaning = read_name(@typed.lower_ascii()) else {
      @problem = "Use letters, digits and dashes."
      return
    }

    if work.choices.all_meanings().has(meaning) {
      @problem = "That meaning is already here."
      return
    }

    work.change(it => it.own_meanings.push(meaning))
    (@typed, @problem) = ("", "")
  }

  <form class="row" on.submit={add()}>
    <input aria-label="New meaning" placeholder="Another, such as brand" value={edit @typed}/>
    <button disabled={@typed.is_blank()}>"Add a meaning"</button>
    if not @problem.is_empty() { <strong role="alert">{@problem}</strong> }
  </form>
}

// A color stays here once it's been given one meaning, so that the choice can be changed.
view SeveralMeanings() {
  live shown = in_palette_order(work.guesses.keys().filter(color => work.guesses[color].size > 1))

  if not @shown.is_empty() {
    <hgroup>
      <h2>"Colors with several meanings"</h2>
      <p>
        "One value is never split between meanings. Each of these is locked apart from every color that has other meanings, unless you give it one meaning or none."
      </p>
    </hgroup>
    <ul class="rows">
      for color in @shown key color { <Ambiguous color={color}/> }
    </ul>
  }
}

view Ambiguous(color: Color) {
  meanings = work.guesses.get(color) else return

  <li class="ambiguous">
    <div>
      <span class="option">
        <Swatch color={color}/>
        <strong>{describe(color)}</strong>" "
        <span class="hex">"{color}"</span>
      </span>
      for meaning in meanings.keys() {
        <p>
          "Used for {meaning} in "
          <span class="hex">{sources_of(meaning, work.sheet.uses[color]).join(", ")}</span>
        </p>
      }
    </div>
    <MeaningField color={color}/>
  </li>
}

const most_offered = 50

view Picker(label: Str, chosen: Set<Color>, on.change: Set<Color>, children: view()) {
  var query = ""
  live matches = work.sheet.uses.keys().filter(color => is_match(color, @query))
  live offered = @matches[..min(@matches.size, most_offered)].map(color => option(color))
  live shown = in_palette_order(work.sheet.uses.keys().filter(color => chosen.has(color)))

  // A color that isn't in this stylesheet can't be shown, but keeps its lock.
  fn choose(picked: [Option]) {
    absent = chosen.keys().filter(color => not work.sheet.uses.has(color))
    on.change(Set.of(absent + picked.filter_map(it => colors.parse(it.value))))
  }

  <div class="picker">
    <div class="title"><strong>{label}</strong> children()</div>
    <MultiSelect
      aria-label="{label} colors"
      placeholder="Add…"
      chosen={@shown.map(color => option(color))}
      options={@offered}
      on.search={@query = value}
      on.change={choose(value)}
      row={ColorOption}
      chip={ColorOption}
    />
  </div>
}

view ColorOption(item: Option) {
  color = colors.parse(item.value) else return

  <span class="option"><Swatch color={color}/>{item.label}</span>
}

fn option(color: Color) -> Option {
  Option {
    value: "{color}",
    label: "{describe(color)} {color} in {work.sheet.uses[color][0].selector}",
  }
}

fn is_match(color: Color, query: Str) -> Bool {
  places = work.sheet.uses[color].map(use => "{use.selector} {use.property} {use.value.text}")
  text = "{color} {describe(color)} {places.join(" ")}".lower_ascii()
  query.lower_ascii().words().all(word => text.contains(word))
}
