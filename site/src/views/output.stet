// The rewritten stylesheet.
import extra/code_view
import extra/diff_view
import ../palette/rewrite { rewrite }
import ../work
import ./several_files { SeveralFilesAdvice }

pub view Output() {
  var shows_changes = false

  <div class="pane">
    <SeveralFilesAdvice/>
    <label>
      <input type="checkbox" role="switch" checked={edit @shows_changes}/>
      "Compare with the original"
    </label>
    if not work.sheet.left_as_written.is_empty() { <LeftAsWritten/> }
    if @shows_changes {
      <p class="muted">"The palette is left out here, so that the lines match up."</p>
      <diff_view.Diff
        class="changes"
        path={work.document.name}
        before={work.document.source}
        after={rewrite(work.sheet.template, "", work.conversion.names)}
      />
    } else {
      <code_view.Code
        text={work.conversion.css}
        title={work.document.renamed("named.css")}
        wrap={true}
      />
    }
  </div>
}

view LeftAsWritten() {
  <details>
    <summary>
      "{work.sheet.left_as_written.size.with_noun("color is", "colors are")} left as written"
    </summary>
    <ul class="kept">
      for color in work.sheet.left_as_written {
        <li><code>{color.text}</code>" on line {color.line}. {color.reason.explanation}"</li>
      }
    </ul>
  </details>
}
