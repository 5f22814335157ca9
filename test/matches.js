// Prints which elements of a page each selector matches. browser.stet puts `inputs` in
// front of this.
let seed = 1;
const below = limit => (seed = seed * 48271 % 2147483647) % limit;

function grow(parent, depth) {
  for (let count = 0; depth > 0 && count < 3; count++) {
    const child = parent.appendChild(document.createElement(["b", "i"][below(2)]));
    child.className = ["", "x", "y", "x y"][below(4)];
    grow(child, depth - 1);
  }
}

grow(document.body, 6);
const positions = new Map([...document.querySelectorAll("*")].map((it, at) => [it, at]));

// A checksum keeps the answer short.
function matched(selector) {
  const found = [...document.querySelectorAll(selector)].map(it => positions.get(it));
  const checksum = found.reduce((sum, at) => (sum * 31 + at) % 2147483647, 0);
  return { count: found.length, checksum };
}

document.body.textContent = JSON.stringify(inputs.map(matched));
