// Prints the kinds of rule that the browser accepts in each stylesheet, with their properties,
// and any variable that has no value. browser.stet puts `inputs` in front of this.
const element = document.head.appendChild(document.createElement("style"));

function outline(css) {
  element.textContent = css;
  const rules = [...element.sheet.cssRules].filter(rule => !rule.selectorText?.includes(":root"));
  const root = getComputedStyle(document.documentElement);
  const missing = (css.match(/--\w[\w-]*/g) ?? []).filter(name => !root.getPropertyValue(name));
  return rules.map(rule => [rule.constructor.name, ...[...rule.style ?? []].sort()])
    .concat(missing.map(name => `no ${name}`)).join("; ");
}

document.body.textContent =
  JSON.stringify(inputs.map(it => ({ before: outline(it.before), after: outline(it.after) })));
