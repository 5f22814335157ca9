// Shows each pair of stylesheets in every situation, and prints the colors that `.a` is given.
// browser.stet puts `inputs` in front of this.
const inherited = "#010203ff";
const page = `<!doctype html><style>:where(html) { color: ${inherited} }</style><style></style>
  <body><div><hr><p lang="en">Text</p></div></body>`;
const sizes = [[100, 100], [300, 100], [100, 300], [300, 300]];

// Every way to put the stylesheet's themes on the page, alone or together.
function placements(css) {
  const [x, y] = ["x", "y"].map(name => [[], ...["html", "body", "div", "p"]
    .filter(() => css.includes(`.${name} `)).map(tag => [[tag, name]])]);
  return x.flatMap(first => y.map(second => [...first, ...second]));
}

function openFrame([width, height]) {
  const frame = Object.assign(document.createElement("iframe"), { width, height });
  document.body.append(frame);
  frame.contentDocument.write(page);
  frame.contentDocument.close();
  return frame;
}

// The browser converts each color to sRGB, so that none of the page's own parsing is trusted.
const probe = document.body.appendChild(document.createElement("i"));
const hexCodes = new Map();
function hex(color) {
  if (!hexCodes.has(color)) {
    probe.style.color = `color(from ${color} srgb r g b / alpha)`;
    const [red, green, blue, alpha = 1] =
      getComputedStyle(probe).color.match(/-?[\d.]+(e-?\d+)?/g);
    const bytes = new Uint8ClampedArray([red, green, blue, alpha].map(it => Math.round(it * 255)));
    hexCodes.set(color, "#" + [...bytes].map(it => it.toString(16).padStart(2, "0")).join(""));
  }
  return hexCodes.get(color);
}

// The color and the gradient's stops of an element, and of any that show through it.
function backgrounds(element) {
  if (!element) return [];
  const { backgroundColor, backgroundImage } = getComputedStyle(element);
  const stops = backgroundImage.match(/rgba?\(.*?\)/g) ?? [];
  const own = [backgroundColor, ...stops].map(hex).filter(color => color !== "#00000000");
  const isOpaque = color => hex(color).endsWith("ff");
  const isCovered = isOpaque(backgroundColor) || (stops.length > 0 && stops.every(isOpaque));
  return isCovered ? own : [...own, ...backgrounds(element.parentElement)];
}

function paint(css) {
  const painted = new Map();
  const frames = css.includes("@media") ? openFrames : openFrames.slice(0, 1);
  for (const { width, height, contentDocument: inner } of frames) {
    inner.querySelectorAll("style")[1].textContent = css;
    const element = inner.querySelector("p");
    element.className = "a";
    for (const themes of placements(css)) {
      for (const [tag, theme] of themes) inner.querySelector(tag).classList.add(theme);
      for (const scheme of css.includes("light-dark") ? ["light", "dark"] : ["light"]) {
        inner.documentElement.style.colorScheme = scheme;
        const text = hex(getComputedStyle(element).webkitTextFillColor);
        painted.set([`${width}x${height}`, scheme, ...themes.map(it => it.join("."))].join(", "), {
          text: text === inherited ? null : text,
          backgrounds: backgrounds(element),
        });
      }
      for (const [tag, theme] of themes) inner.querySelector(tag).classList.remove(theme);
    }
  }
  return painted;
}

// Situations that come out the same are listed once.
function sightings(trial) {
  const after = paint(trial.after), distinct = new Map();
  for (const [situation, before] of paint(trial.before)) {
    const both = { before, after: after.get(situation) };
    const key = JSON.stringify(both);
    if (!distinct.has(key)) distinct.set(key, { situation, ...both });
  }
  return [...distinct.values()];
}

const openFrames = sizes.map(openFrame);
document.body.textContent = JSON.stringify(inputs.map(sightings));
