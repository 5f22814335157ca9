// The page's state. Only the stylesheet and the choices are stored, and the rest follows from them.
import storage
import ./css/sheet { Sheet }
import ./document { Document }
import ./palette/choices { Choices, Tolerance }
import ./palette/conversion { convert }
import ./palette/groups { list_groups }
import ./palette/meanings { guess_meanings }

live saved_document = storage.slot("document", Document {})
live saved_choices = storage.slot("choices", Choices {})

pub live document = @saved_document.value
pub live choices = @saved_choices.value

pub live sheet = Sheet(@document.source)
live guesses = guess_meanings(@sheet)
pub live meanings = @choices.meanings_over(@guesses)
pub live conversion = convert(@sheet, @choices, @meanings)
pub live groups = list_groups(@sheet, @conversion)

// Returns false, and keeps the stylesheet that's open, if this one has nothing to convert.
pub fn open(next: Document) -> Bool {
  if Sheet(next.source).uses.is_empty() { return false }
  @saved_document.set(next)
  true
}

pub fn start_over() {
  @saved_document.set(Document {})
  @saved_choices.set(Choices { vision: @choices.vision })
}

pub fn change(make_change: fn(edit Choices)) {
  var next = copy @choices
  make_change(edit next)
  @saved_choices.set(next)
}

pub fn set_tolerance(tolerance: Tolerance) { change(it => it.tolerance = tolerance) }
