// The contrast report.
import browser
import colors { Color }
import fields
import icons { Icon }
import extra/data_table
import ../color/contrast { ratio_text }
import ../palette/outcomes { Outcome, pair_names }
import ../palette/report { html_limit, write_report }
import ../work

// These are what the table sorts and searches by. The cells are drawn from the outcome itself.
data Row { index: Int, places: Text, names: Text, before: F64, after: F64, result: Text }
Row is fields.Fields

fn Row.new(index: Int, outcome: Outcome) -> Row {
  pair = outcome.pair
  Row {
    index,
    places: pair.places().join(", "),
    names: pair_names(pair, work.conversion),
    before: outcome.before,
    after: outcome.after,
    result: outcome.verdict.label,
  }
}

pub view ContrastTable() {
  live rows = List.filled_by(work.outcomes.size, i => Row(i, work.outcomes[i]))
  live columns = [
    data_table.column("places", "Where", cell_class: "wrap", also_shows: ["names"]),
    data_table.column("before", "Before"),
    data_table.column("after", "After"),
    data_table.column("result", "Result", filter: true),
  ]
  live table = data_table.table(@rows, row => "{row.index}", @columns)

  <div class="pane">
    <p>{html_limit}</p>
    <div class="row">
      <data_table.Search table={@table}/>
      <data_table.Filter table={@table} field="result"/>
      <button class="end" on.click={download_report()}>
        <Icon name={icons.download}/>"Download report"
      </button>
    </div>
    <data_table.Table
      table={@table}
      label="Contrast"
      empty="No text color was found with a background."
      cell={Cell}
    />
    <data_table.Footer table={@table}/>
    <small class="muted">
      "A likely pair takes one of its colors from a parent selector or the page, or needs several themes at once. Those are guesses, and are protected too."
    </small>
    if not work.sheet.pairs.unmeasured.is_empty() { <Unmeasured/> }
  </div>
}

fn download_report() {
  report = write_report(work.document.name, work.sheet, work.conversion, work.choices)
  Files.download(File([report], work.document.renamed("report.txt")))
}

view Cell(row: Row, field: Text) {
  outcome = work.outcomes.get(row.index) else return
  pair = outcome.pair

  match field {
    "places" => <div>
      places = pair.places()
      <strong class="hex">{places[0]}</strong>
      if places.size > 1 { " and {places.size - 1} more" }
      if pair.declared_in.is_empty() { " (likely)" }
      <div class="hex muted">{row.names}</div>
    </div>
    "before" => <Specimen
      text={pair.text.color}
      background={pair.background.color()}
      ratio={outcome.before}
    />
    "after" => <Specimen text={outcome.text} background={outcome.background} ratio={outcome.after}/>
    else => {
      passes = outcome.verdict is :passes | :rescued
      <span class="note" class.flag={not passes}>
        <Icon name={if passes { icons.check } else { icons.x }}/>{row.result}
      </span>
    }
  }
}

view Specimen(text: Color, background: Color, ratio: F64) {
  <span class="ratio">{ratio_text(ratio)}</span>
  <span
    class="specimen"
    aria-hidden="true"
    style.color="{text}"
    style.background-color="{background}"
  >
    "Aa"
  </span>
}

view Unmeasured() {
  <hgroup>
    <h2>"Pairs that can't be measured"</h2>
    <p>
      "These depend on a picture, a calculation, another file, whatever shows through them, or more cases than can be tried. Their colors are kept exactly."
    </p>
  </hgroup>
  <ul class="unmeasured">
    for pair in work.sheet.pairs.unmeasured key pair.place { <li class="hex">{pair.label()}</li> }
  </ul>
}
