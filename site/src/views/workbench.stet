// The screen for an open stylesheet.
import ../work
import ./output { Output }

pub view Workbench() {
  <main>
    <h1>
      "{work.sheet.uses.size.with_noun("color", "colors")} → {work.conversion.variables.size.with_noun("name", "names")}"
    </h1>
    <Output/>
  </main>
}
