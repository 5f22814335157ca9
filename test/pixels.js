// Prints the row of pixels that each pair of stylesheets paints on `.a`. browser.stet puts `inputs`
// in front of this.
const width = 16;

// A page can read its own pixels only by way of a picture, which the load event waits for.
function picture(css) {
  const svg = `<svg xmlns="http://www.w3.org/2000/svg" width="${width}" height="1">
    <style>${css}</style><foreignObject width="${width}" height="1">
    <div xmlns="http://www.w3.org/1999/xhtml" class="a" style="height: 1px"/></foreignObject></svg>`;
  const src = "data:image/svg+xml," + encodeURIComponent(svg);
  return document.body.appendChild(Object.assign(new Image(), { src }));
}

const context = document.createElement("canvas").getContext("2d", { willReadFrequently: true });
function bytes(image) {
  context.clearRect(0, 0, width, 1);
  context.drawImage(image, 0, 0);
  return [...context.getImageData(0, 0, width, 1).data];
}

const pictures = inputs.map(it => [picture(it.before), picture(it.after)]);
onload = () => document.body.textContent =
  JSON.stringify(pictures.map(([before, after]) => ({ before: bytes(before), after: bytes(after) })));
