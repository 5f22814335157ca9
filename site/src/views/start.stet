// The first screen, where a stylesheet is pasted, opened or corrected.
import icons { Icon }
import uploads
import extra/code_view
import ../css/sheet { Sheet }
import ../document { Document }
import ../palette/choices { Choices }
import ../palette/conversion { convert }
import ../palette/groups { list_groups }
import ../sample
import ../work
import ./braid { Braid }

pub view Start(on.done) {
  var draft = work.document.source
  var problem = ""
  live is_new = work.document.source.is_empty()

  fn accepts(document: Document) -> Bool {
    is_open = work.open(document)
    @problem = if is_open {
      ""
    } else {
      `There are no colors to convert in that. It needs whole rules, such as a { color: #c00 }.`
    }

    is_open
  }

  action open_file(file: File) {
    restart if running

    // Reading it as text would drop a byte-order mark.
    bytes = await Files.read_bytes(file)
    source = bytes?.utf8() else {
      @problem = "That file couldn't be read as UTF-8 text."
      return
    }

    if accepts(Document { name: Files.name(file), source }) { await on.done() }
  }

  <main>
    <hgroup>
      <h1>"Two hundred colors, sorted into words"</h1>
      <p>
        "Close shades are merged, named and described in plain words, so you never have to judge a hue by eye."
      </p>
    </hgroup>
    if @is_new { <SampleBraid/> }
    <uploads.DropZone class="entry" on.files={if value.first() is some(file) { open_file(file) }}>
      <code_view.CodeField
        aria-label="Stylesheet"
        language="css"
        placeholder="Paste a stylesheet, or drop its file here"
        value={edit @draft}
      />
      if not @problem.is_empty() { <p class="alert" role="alert">{@problem}</p> }
      <div class="row">
        <button
          class="primary"
          disabled={@draft.is_blank()}
          on.click={if accepts(work.document.edited(@draft)) { on.done() }}
        >
          "Find its colors" <Icon name={icons.arrow_right}/>
        </button>
        <uploads.FileButton
          accept=".css,text/css"
          multiple={false}
          on.files={for file in value { open_file(file) }}
        >
          <Icon name={icons.folder_open}/>"Open a file"
        </uploads.FileButton>
        if @is_new {
          <button
            on.click={
              if accepts(Document { name: sample.name, source: sample.source }) { on.done() }
            }
          >
            <Icon name={icons.sparkles}/>"Try a sample theme"
          </button>
        } else {
          <button class="ghost" on.click={on.done()}>"Cancel"</button>
        }
        <small class="muted end">"Nothing leaves this browser."</small>
      </div>
    </uploads.DropZone>
    <ul>
      <li>
        <Icon name={icons.contrast}/>
        <strong>"Contrast holds"</strong>
        "No merge makes a text and background pair fail if it passed before."
      </li>
      <li>
        <Icon name={icons.lock}/>
        <strong>"Meanings stay apart"</strong>
        "Lock error apart from success, and they never share a name."
      </li>
      <li>
        <Icon name={icons.file_check}/>
        <strong>"Only colors change"</strong>
        "Every comment, selector and space comes back as you gave it."
      </li>
    </ul>
  </main>
}

view SampleBraid() {
  live sheet = Sheet(sample.source)
  live groups = list_groups(@sheet, convert(@sheet, Choices { tolerance: 7.0 }, Map()))

  <Braid originals={@sheet.uses.keys()} groups={@groups}/>
}
