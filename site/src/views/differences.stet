// The differences that the theme meant, and what the merges did to them.
import fields
import icons { Icon }
import extra/data_table
import ../color/words { describe }
import ../css/differences/differences { Values, gap_text }
import ../css/painting/shades { Shade }
import ../css/sheet { Sheet }
import ../palette/difference_rows {
  DifferenceRow, fate, ink_story, list_differences, summarize_differences,
}
import ../palette/report { unchecked_limit }
import ../work
import ./swatch { Swatch }

// These are what the table sorts and searches by. The cells are drawn from the row itself.
data Entry {
  index: Int,
  id: Text,
  places: Text,
  colors: Text,
  before: F64,
  after: F64,
  result: Text,
}

Entry is fields.Fields

// Thousands of rows may share a few hundred colors, so each is put into words just once.
fn entries_for(rows: [DifferenceRow]) -> List<Entry> {
  inks = Set.of(rows.flat_map(row => [row.smallest.first.ink, row.smallest.second.ink]))
  stories = Map.of(inks.keys(), ink => (ink, ink_story(ink, work.conversion)))
  List.filled_by(rows.size, index => {
    row = rows[index]
    Entry {
      index,
      id: "{row.values.0.rgba} {row.values.1.rgba}",
      places: @place_texts[row.values],
      colors: "{stories[row.smallest.first.ink]} {stories[row.smallest.second.ink]}",
      before: row.before,
      after: row.after,
      result: row.verdict(),
    }
  })
}

// These don't change as the slider moves.
live place_texts = describe_places(work.sheet)

fn describe_places(sheet: Sheet) -> Map<Values, Text> {
  var texts = Map<Values, Text>()
  for difference, found in sheet.differences {
    edit text = texts.get_or_insert(difference.values(), "")
    for place in found.places { text.add("{place.kind.label}: {place.label()} ") }
  }

  texts
}

pub view Differences() {
  live rows = list_differences(work.sheet, work.conversion, work.choices)
  live entries = entries_for(@rows)
  live columns = [
    data_table.column("places", "Where", cell_class: "wrap"),
    data_table.column("colors", "Colors", sortable: false, cell_class: "wrap"),
    data_table.column("before", "ΔE before"),
    data_table.column("after", "ΔE after"),
    data_table.column("result", "Result", filter: true, cell_class: "wrap"),
  ]
  live table = data_table.table(@entries, entry => entry.id, @columns)

  <div class="pane">
    <p>
      <strong class="count">{summarize_differences(@rows)}</strong>
      " A difference is two colors that the stylesheet sets against each other, and it's lost if they end under ΔE 1 apart. Let one go if it's only eyedropper noise, and it will stop no merge."
    </p>
    <div class="row">
      <data_table.Search table={@table}/>
      <data_table.Filter table={@table} field="result"/>
    </div>
    <data_table.Table
      table={@table}
      label="Differences"
      empty="No two colors were found that are set against each other."
    >
      view cell(entry, field) {
        if @rows.get(entry.index) is some(row) { <Cell row={row} entry={entry} field={field}/> }
      }
    </data_table.Table>
    <data_table.Footer table={@table}/>
    <small class="muted">{unchecked_limit}</small>
  </div>
}

view Cell(row: DifferenceRow, entry: Entry, field: Text) {
  match field {
    "places" => <div class="lines">
      for (kind, labels) in row.places(work.sheet) key kind {
        <Places kind={kind.label} labels={labels}/>
      }
    </div>
    "colors" => <div class="lines">
      <Side shade={row.smallest.first}/><Side shade={row.smallest.second}/>
    </div>
    "before" => <span class="gap">{gap_text(entry.before)}</span>
    "after" => <span class="gap">{gap_text(entry.after)}</span>
    else => <div class="lines">
      <span class="note result" class.flag={row.is_lost()}>
        <Icon name={if row.is_lost() { icons.x } else { icons.check }}/>{entry.result}
      </span>
      if row.warning(work.conversion, work.choices.vision) is some(warning) {
        <span class="note warning-text"><Icon name={icons.eye_off}/>{warning}</span>
      }
      <label>
        <input
          type="checkbox"
          aria-label="Let go {row.values.0} and {row.values.1}"
          checked={row.is_let_go}
          on.change={work.change(it => it.set_let_go(row.values, checked))}
        />
        "Let go"
      </label>
    </div>
  }
}

const places_at_first = 3

view Places(kind: Str, labels: [Text]) {
  var shows_all = false
  shown = if @shows_all { labels.size } else { min(labels.size, places_at_first) }

  <div class="places">
    <strong>"{kind}: "</strong><span class="hex">{labels[..shown].join(", ")}</span>
    if shown < labels.size {
      " "<button class="link" on.click={@shows_all = true}>"and {labels.size - shown} more"</button>
    }
  </div>
}

view Side(shade: Shade) {
  ink = shade.ink

  <div class="side">
    <Swatch color={shade.color()}/>
    <span>
      "{describe(ink.color)} "<span class="hex">"{ink.color}"</span>" "
      <span class="fate muted">{fate(ink, work.conversion)}</span>
    </span>
  </div>
}
