// Gives a color one meaning or none. If several were guessed, it can go back to those.
import colors { Color }
import ../palette/meanings { meanings_text }
import ../palette/names { read_name }
import ../work

pub view MeaningField(color: Color) {
  live several = if work.guesses.get(color) is some(all) and all.size > 1 {
    some(meanings_text(all))
  } else {
    none
  }

  fn choose(picked: Str) {
    if @several == picked {
      work.change(it => it.meanings.swap_remove(color))
    } else {
      work.change(it => it.meanings[color] = read_name(picked))
    }
  }

  <select
    aria-label="Meaning of {color}"
    value={work.meanings.get(color).map(it => meanings_text(it)) else ""}
    on.change={choose(value)}
  >
    <option value="">"No meaning"</option>
    for meaning in work.choices.all_meanings() {
      <option value={meaning}>"Means {meaning}"</option>
    }
    if @several is some(guess) { <option value={guess}>"Means {guess}"</option> }
  </select>
}
