// The screen for an open stylesheet.
import widgets/tabs
import ../palette/outcomes { summarize }
import ../work
import ./braid { Braid }
import ./cards { Cards }
import ./contrast_table { ContrastTable }
import ./differences { Differences }
import ./hues { Hues }
import ./inspector { Inspector }
import ./locks { Locks }
import ./output { Output }
import ./settings { Settings }

table Section | title: Str {
  palette     | "Palette"
  differences | "Differences"
  hues        | "Hue warnings"
  locks       | "Locks"
  contrast    | "Contrast"
  output      | "New CSS"
}

pub view Workbench() {
  var section = Section.palette

  <main>
    <Overview/>
    <Settings/>
    <div class="pane">
      <tabs.Tabs
        id="sections"
        aria-label="Results"
        items={Section.all}
        selected={@section}
        on.select={@section = value}
      >
        view label(item) {
          {item.title}
          count = match item {
            :differences => work.lost_count
            :hues => work.hue_changes.size
            else => 0
          }
          if count > 0 { " " <span class="flag">"{count}"</span> }
        }
      </tabs.Tabs>
      <tabs.Panel id="sections">
        match @section {
          :palette => <Cards/>
          :differences => <Differences/>
          :hues => <Hues/>
          :locks => <Locks/>
          :contrast => <ContrastTable/>
          :output => <Output/>
        }
      </tabs.Panel>
    </div>
    <Inspector/>
  </main>
}

view Overview() {
  colors = work.sheet.uses.size.with_noun("color", "colors")

  <header>
    <h1>"{colors} → {work.groups.size.with_noun("name", "names")}"</h1>
    <p class="verdict">{summarize(work.outcomes, work.choices.level.label)}</p>
    <Braid originals={work.sheet.uses.keys()} groups={work.groups}/>
  </header>
}
