// The first screen, where a stylesheet is pasted, opened or corrected.
import icons { Icon }
import router
import uploads
import extra/code_view
import widgets/dialog
import ../css/flaws { flaw_in }
import ../css/sheet { Sheet }
import ../document { Document }
import ../palette/choices { Choices }
import ../palette/conversion { convert }
import ../palette/groups { list_groups }
import ../sample
import ../work
import ./braid { Braid }
import ./several_files { SeveralFilesAdvice }

// `on.edit` is called once there's typing that would be lost if this screen went away.
pub view Start(on.edit, on.done) {
  var original = work.document.source
  var draft = work.document.source
  var problem = ""
  live is_new = work.document.source.is_empty()

  task guard_draft {
    run while @draft != @original

    on.edit()
    await router.ask_before_leaving("Leave without saving the stylesheet?")
  }

  // `loss` says what would be lost with it, if anything.
  fn open(document: Document, loss: Str?) {
    if flaw_in(document.source) is some(flaw) {
      @problem = flaw.explanation
      return
    }

    @problem = ""
    if loss is some(detail) {
      is_agreed = await dialog.confirm(
        "Replace the stylesheet?",
        detail: detail,
        accept: "Replace it",
        decline: "Keep it",
      )
      if not is_agreed { return }
    }

    work.open(document)
    await on.done()
  }

  fn save_draft() {
    loss: Str? = if @is_new or work.document.source == @original {
      none
    } else {
      "Another tab has changed it, and those changes will be lost."
    }

    await open(work.document.edited(@draft), loss)
  }

  fn open_instead(document: Document) {
    loss: Str? = if @is_new and @draft.is_blank() {
      none
    } else {
      "The one that's here will be lost, with any edits. Your names and locks stay."
    }

    await open(document, loss)
  }

  action open_file(file: File) {
    restart if running

    // Reading it as text would drop a byte-order mark.
    bytes = await Files.read_bytes(file)
    source = bytes?.utf8() else {
      @problem = "That file couldn't be read as UTF-8 text."
      return
    }

    await open_instead(Document { name: Files.name(file), source })
  }

  <main>
    <hgroup>
      <h1>"Two hundred colors, sorted into words"</h1>
      <p>
        "Close shades are merged, named and described in plain words, so you never have to judge a hue by eye."
      </p>
    </hgroup>
    if @is_new { <SampleBraid/> }
    <uploads.DropZone class="entry" on.files={if value.first() is some(file) { open_file(file) }}>
      <SeveralFilesAdvice/>
      <code_view.CodeField
        aria-label="Stylesheet"
        language="css"
        placeholder="Paste a stylesheet, or drop its file here"
        value={edit @draft}
      />
      if not @problem.is_empty() { <p class="alert" role="alert">{@problem}</p> }
      <div class="row">
        <button class="primary" disabled={@draft.is_blank()} on.click={await save_draft()}>
          "Find its colors" <Icon name={icons.arrow_right}/>
        </button>
        <uploads.FileButton
          accept=".css,text/css"
          multiple={false}
          on.files={for file in value { open_file(file) }}
        >
          <Icon name={icons.folder_open}/>"Open a file"
        </uploads.FileButton>
        if @is_new {
          <button
            on.click={await open_instead(Document { name: sample.name, source: sample.source })}
          >
            <Icon name={icons.sparkles}/>"Try a sample theme"
          </button>
        } else {
          <button class="ghost" on.click={on.done()}>"Cancel"</button>
        }
        <small class="muted end">"Nothing leaves this browser."</small>
      </div>
    </uploads.DropZone>
    <ul>
      <li>
        <Icon name={icons.contrast}/>
        <strong>"Contrast holds"</strong>
        "No merge makes a text and background pair fail if it passed before."
      </li>
      <li>
        <Icon name={icons.lock}/>
        <strong>"Meanings stay apart"</strong>
        "Lock error apart from success, and they never share a name."
      </li>
      <li>
        <Icon name={icons.file_check}/>
        <strong>"Only colors change"</strong>
        "Every comment, selector and space comes back as you gave it."
      </li>
    </ul>
  </main>
}

view SampleBraid() {
  live sheet = Sheet(sample.source)
  live groups = list_groups(@sheet, convert(@sheet, Choices { tolerance: 7.0 }, Map()))

  <Braid originals={@sheet.uses.keys()} groups={@groups}/>
}
