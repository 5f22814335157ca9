import browser
import icons { Icon }
import site
import widgets/dialog
import widgets/shortcuts
import widgets/tooltips
import ./views/name_field { drop_offers }
import ./views/start { Start }
import ./views/workbench { Workbench }
import ./work

const config = site.Config { base: "./" }

var is_editing = false
live is_working = not @is_editing and not work.sheet.uses.is_empty()

type Shortcut = undo | redo

const commands = [
  shortcuts.Command { id: Shortcut.undo, label: "Undo", keys: "mod+z" },
  shortcuts.Command { id: Shortcut.redo, label: "Redo", keys: "mod+shift+z" },
]

view Page() {
  var listener = shortcuts.Listener()

  fn press(key: KeyEvent) {
    if key.key == "Escape" { drop_offers() }
    shortcut = @listener.press(key, commands) else return
    match shortcut {
      :undo => work.undo()
      :redo => work.redo()
    }
  }

  <div on.keydown={if @is_working { press(event) }}>
    <header class="top-bar">
      <span class="wordmark"><Icon name={icons.swatch_book}/>"Colors to Names"</span>
      if @is_working { <Toolbar/> }
    </header>
    if @is_working {
      <Workbench/>
    } else {
      <Start on.edit={@is_editing = true} on.done={@is_editing = false}/>
    }
    <dialog.ConfirmDialog/>
    <tooltips.Tooltips/>
  </div>
}

view Toolbar() {
  <span class="muted wide-only">{work.document.name}</span>
  <div class="row tools">
    <button
      class="ghost icon"
      aria-label="Undo"
      data-tip="Undo"
      disabled={not work.history.can_undo()}
      on.click={work.undo()}
    >
      <Icon name={icons.undo_2}/>
    </button>
    <button
      class="ghost icon"
      aria-label="Redo"
      data-tip="Redo"
      disabled={not work.history.can_redo()}
      on.click={work.redo()}
    >
      <Icon name={icons.redo_2}/>
    </button>
    <button class="ghost" on.click={@is_editing = true}>"Edit source"</button>
    <button class="ghost" on.click={start_over()}>"Start over"</button>
    <button
      class="primary"
      aria-label="Download CSS"
      on.click={Files.download(File([work.conversion.css], work.document.renamed("named.css")))}
    >
      <Icon name={icons.download}/><span class="wide-only">"Download CSS"</span>
    </button>
  </div>
}

action start_over() {
  skip if running

  detail = "This clears the stylesheet, with your names and locks."
  if await dialog.confirm("Start over?", detail: detail, accept: "Clear it all") {
    work.start_over()
  }
}
