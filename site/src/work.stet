// The page's state. Only the stylesheet and the choices are stored, and the rest follows from them.
import storage
import extra/undo { History }
import ./css/sheet { Sheet }
import ./document { Document }
import ./palette/choices { Choices, Tolerance }
import ./palette/conversion { convert }
import ./palette/difference_rows { count_lost }
import ./palette/groups { Group, list_groups }
import ./palette/meanings { guess_meanings }
import ./palette/outcomes { list_outcomes }
import ./palette/renaming

live saved_document = storage.slot("document", Document {})
live saved_choices = storage.slot("choices", Choices {}, on.outside_change: forget_history())

pub var history = History<Choices>.new()
var is_sliding = false

pub live document = @saved_document.value
pub live choices = @saved_choices.value

pub live sheet = Sheet(@document.source)
pub live guesses = guess_meanings(@sheet)
pub live meanings = @choices.meanings_over(@guesses)
pub live conversion = convert(@sheet, @choices, @meanings)
pub live groups = list_groups(@sheet, @conversion)
pub live hue_changes = @groups.flat_map(group => group.shifted())
pub live lost_count = count_lost(@sheet, @conversion, @choices)
pub live outcomes = list_outcomes(@conversion)

pub fn open(next: Document) { @saved_document.set(next) }

pub fn start_over() {
  @saved_document.set(Document {})
  @saved_choices.set(Choices { vision: @choices.vision })
  forget_history()
}

pub fn change(make_change: fn(edit Choices)) {
  var next = copy @choices
  @history.change(edit next, make_change)
  save(next)
}

// A run of changes to the tolerance, as in one drag, is a single step to undo.
pub fn set_tolerance(tolerance: Tolerance) {
  if not @is_sliding { @history.record(@choices) }
  save(Choices { ..@choices, tolerance })
  @is_sliding = true
}

// Returns what's wrong with the name, if it was refused.
pub fn rename(group: Group, typed: Str) -> Text? {
  var names = copy @choices.names
  problem = renaming.rename(edit names, group, typed, @groups, @sheet)
  change(it => it.names = names)
  problem
}

pub fn undo() {
  var next = copy @choices
  if @history.undo(edit next) { save(next) }
}

pub fn redo() {
  var next = copy @choices
  if @history.redo(edit next) { save(next) }
}

fn save(next: Choices) {
  @saved_choices.set(next)
  @is_sliding = false
}

fn forget_history() {
  @history.clear()
  @is_sliding = false
}
