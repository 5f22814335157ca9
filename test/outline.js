// Prints the kinds of rule that the browser accepts in each stylesheet, with their properties.
// browser.stet puts `trials` in front of this.
const element = document.head.appendChild(document.createElement("style"));

function outline(css) {
  element.textContent = css;
  const rules = [...element.sheet.cssRules].filter(rule => rule.selectorText !== ":root");
  return rules.map(rule => [rule.constructor.name, ...[...rule.style ?? []].sort()]).join("; ");
}

document.body.textContent =
  JSON.stringify(trials.map(it => ({ before: outline(it.before), after: outline(it.after) })));
