// Shows each stylesheet on `.a` inside `.box`, and prints each two colors that it sets against each
// other. browser.stet puts `inputs` in front of this.
const inherited = "rgb(1, 2, 3)";
const frames = [100, 300].map(width => {
  const frame = Object.assign(document.createElement("iframe"), { width });
  document.body.append(frame);
  frame.contentDocument.write(`<!doctype html><style>:where(html) { color: ${inherited} }</style>
    <style></style><body><div class="box"><p class="a">Text</p></div></body>`);
  frame.contentDocument.close();
  return frame.contentDocument;
});

function laidOver(color, under) {
  const [red, green, blue, alpha = 1] = color.match(/[\d.]+/g).map(Number);
  const share = Math.round(alpha * 255) / 255;
  return [red, green, blue].map((it, i) => Math.round(it * share + under[i] * (1 - share)));
}

function background(element) {
  if (!element) return [255, 255, 255];
  return laidOver(getComputedStyle(element).backgroundColor, background(element.parentElement));
}

// Each color comes with whether the stylesheet sets it.
function look(element) {
  const style = getComputedStyle(element), own = background(element);
  const ink = (color, isSet) => ({ color, seen: laidOver(color, own), isSet });
  return {
    text: ink(style.color, style.color !== inherited),
    fill: { color: style.backgroundColor, seen: own, isSet: style.backgroundColor !== "rgba(0, 0, 0, 0)" },
    ground: { seen: own, isSet: true },
    behind: { seen: background(element.parentElement), isSet: true },
    sides: ["Top", "Right", "Bottom", "Left"].map(side => style[`border${side}Color`])
      .map(color => ink(color, color !== style.color)),
  };
}

// A see-through color that stays the same is no state, though what's under it may change.
const state = (on, off) => [{ ...on, isSet: on.isSet && on.color !== off.color }, off];

function meetings(inner) {
  const element = inner.querySelector(".a"), box = look(element.parentElement), off = look(element);
  element.classList.add("on");
  const on = look(element);
  element.classList.remove("on");
  return [
    ...[box, off, on].flatMap(it => [[it.fill, it.behind], ...it.sides.map(side => [side, it.ground])]),
    ...on.sides.map((side, i) => state(side, off.sides[i])),
    state(on.text, off.text),
    state(on.fill, off.fill),
  ];
}

const hex = seen => "#" + seen.map(it => it.toString(16).padStart(2, "0")).join("");

function paint(css) {
  return frames.flatMap(inner => ["", "x"].flatMap(theme => {
    inner.querySelectorAll("style")[1].textContent = css;
    inner.documentElement.className = inner.body.className = theme;
    return meetings(inner);
  }));
}

document.body.textContent = JSON.stringify(inputs.map(trial => {
  const [before, after] = [paint(trial.before), paint(trial.after)];
  const colors = all => all.filter((_, i) => before[i].every(it => it.isSet))
    .map(both => both.map(it => hex(it.seen)));
  return { before: colors(before), after: colors(after) };
}));
