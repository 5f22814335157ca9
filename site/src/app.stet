import browser
import icons { Icon }
import site
import widgets/dialog
import widgets/toasts
import ./views/start { Start }
import ./views/workbench { Workbench }
import ./work

const config = site.Config { base: "./" }

var is_editing = false
live is_working = not @is_editing and not work.sheet.uses.is_empty()

view Page() {
  <div>
    <header class="top-bar">
      <span class="wordmark"><Icon name={icons.swatch_book}/>"Colors to Names"</span>
      if @is_working { <Toolbar/> }
    </header>
    if @is_working { <Workbench/> } else { <Start on.done={@is_editing = false}/> }
    <dialog.ConfirmDialog/>
    <toasts.ToastList/>
  </div>
}

view Toolbar() {
  <span class="muted wide-only">{work.document.name}</span>
  <div class="row tools">
    <button class="ghost" on.click={@is_editing = true}>"Edit source"</button>
    <button class="ghost" on.click={start_over()}>"Start over"</button>
    <button
      class="primary"
      on.click={Files.download(File([work.conversion.css], work.document.renamed("named.css")))}
    >
      <Icon name={icons.download}/>"Download CSS"
    </button>
  </div>
}

action start_over() {
  skip if running

  detail = "This clears the stylesheet, with your names and locks."
  if await dialog.confirm("Start over?", detail: detail, accept: "Clear it all") {
    work.start_over()
  }
}
