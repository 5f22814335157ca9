// The differences that the theme meant, and what the merges did to them.
import fields
import icons { Icon }
import extra/data_table
import ../color/words { describe }
import ../css/differences/differences { Values, gap_text }
import ../css/painting/shades { Shade }
import ../css/sheet { Sheet }
import ../palette/gaps { Gap, fate, ink_story, list_gaps, summarize_gaps }
import ../palette/report { unchecked_limit }
import ../work
import ./swatch { Swatch }

// These are what the table sorts and searches by. The cells are drawn from the gap itself.
data Row { index: Int, id: Text, places: Text, colors: Text, before: F64, after: F64, result: Text }
Row is fields.Fields

// Thousands of rows may share a few hundred colors, so each is put into words just once.
fn rows_for(gaps: [Gap]) -> List<Row> {
  inks = Set.of(gaps.flat_map(gap => [gap.smallest.first.ink, gap.smallest.second.ink]))
  stories = Map.of(inks.keys(), ink => (ink, ink_story(ink, work.conversion)))
  List.filled_by(gaps.size, index => {
    gap = gaps[index]
    Row {
      index,
      id: "{gap.values.0.rgba} {gap.values.1.rgba}",
      places: @place_texts[gap.values],
      colors: "{stories[gap.smallest.first.ink]} {stories[gap.smallest.second.ink]}",
      before: gap.before,
      after: gap.after,
      result: gap.verdict(),
    }
  })
}

// These don't change as the slider moves.
live place_texts = describe_places(work.sheet)

fn describe_places(sheet: Sheet) -> Map<Values, Text> {
  var texts = Map<Values, Text>()
  for difference, found in sheet.differences {
    edit text = texts.get_or_insert(difference.values(), "")
    for place in found.places { text.add("{place.kind.label}: {place.label()} ") }
  }

  texts
}

pub view Differences() {
  live gaps = list_gaps(work.sheet, work.conversion, work.choices)
  live rows = rows_for(@gaps)
  live columns = [
    data_table.column("places", "Where", cell_class: "wrap"),
    data_table.column("colors", "Colors", sortable: false, cell_class: "wrap"),
    data_table.column("before", "ΔE before"),
    data_table.column("after", "ΔE after"),
    data_table.column("result", "Result", filter: true, cell_class: "wrap"),
  ]
  live table = data_table.table(@rows, row => row.id, @columns)

  <div class="pane">
    <p>
      <strong class="count">{summarize_gaps(@gaps)}</strong>
      " A difference is two colors that the stylesheet sets against each other, and it's lost if they end under ΔE 1 apart. Let one go if it's only eyedropper noise, and it will stop no merge."
    </p>
    <div class="row">
      <data_table.Search table={@table}/>
      <data_table.Filter table={@table} field="result"/>
    </div>
    <data_table.Table
      table={@table}
      label="Differences"
      empty="No two colors were found that are set against each other."
    >
      view cell(row, field) {
        if @gaps.get(row.index) is some(gap) { <Cell gap={gap} row={row} field={field}/> }
      }
    </data_table.Table>
    <data_table.Footer table={@table}/>
    <small class="muted">{unchecked_limit}</small>
  </div>
}

view Cell(gap: Gap, row: Row, field: Text) {
  match field {
    "places" => <div class="lines">
      for (kind, labels) in gap.places(work.sheet) key kind {
        <Places kind={kind.label} labels={labels}/>
      }
    </div>
    "colors" => <div class="lines">
      <Side shade={gap.smallest.first}/><Side shade={gap.smallest.second}/>
    </div>
    "before" => <span class="gap">{gap_text(row.before)}</span>
    "after" => <span class="gap">{gap_text(row.after)}</span>
    else => <div class="lines">
      <span class="note result" class.flag={gap.is_lost()}>
        <Icon name={if gap.is_lost() { icons.x } else { icons.check }}/>{row.result}
      </span>
      if gap.warning(work.conversion, work.choices.vision) is some(warning) {
        <span class="note warning-text"><Icon name={icons.eye_off}/>{warning}</span>
      }
      <label>
        <input
          type="checkbox"
          aria-label="Let go {gap.values.0} and {gap.values.1}"
          checked={gap.is_let_go}
          on.change={work.change(it => it.set_let_go(gap.values, checked))}
        />
        "Let go"
      </label>
    </div>
  }
}

const places_at_first = 3

view Places(kind: Str, labels: [Text]) {
  var shows_all = false
  shown = if @shows_all { labels.size } else { min(labels.size, places_at_first) }

  <div class="places">
    <strong>"{kind}: "</strong><span class="hex">{labels[..shown].join(", ")}</span>
    if shown < labels.size {
      " "<button class="link" on.click={@shows_all = true}>"and {labels.size - shown} more"</button>
    }
  </div>
}

view Side(shade: Shade) {
  ink = shade.ink

  <div class="side">
    <Swatch color={shade.color()}/>
    <span>
      "{describe(ink.color)} "<span class="hex">"{ink.color}"</span>" "
      <span class="fate muted">{fate(ink, work.conversion)}</span>
    </span>
  </div>
}
