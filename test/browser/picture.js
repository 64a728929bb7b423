// Saves the shawl, decodes the file, and reads its embroidery back.

// Where each dance's flower lies on the finished shawl, and the colors of its satin and its loops.
const flowers = [
  { x: -214, y: -82, scale: 0.74, turn: -0.5, satin: [220, 31, 60], loop: [255, 107, 116] },
  { x: 214, y: -82, scale: 0.74, turn: 0.5, satin: [245, 166, 35], loop: [255, 223, 133] },
  { x: 0, y: 142, scale: 0.8, turn: 0, satin: [238, 92, 152], loop: [255, 179, 207] },
  { x: 0, y: -78, scale: 0.8, turn: 0, satin: [243, 226, 189], loop: [255, 250, 240] },
];

const gray = [139, 135, 148];
const cloth = [14, 11, 18];
const ink = [23, 13, 18];

const isNear = (color, wanted, slack) => wanted.every((part, i) => Math.abs(color[i] - part) <= slack);

// The point is measured from the flower's heart.
function colorAt(pen, flower, x, y) {
  const pixel = new DOMMatrix()
    .translate(880, 500).scale(2)
    .translate(flower.x, flower.y).scale(flower.scale).rotate((flower.turn * 180) / Math.PI)
    .transformPoint({ x, y: 34 + y });
  return pen.getImageData(pixel.x, pixel.y, 1, 1).data;
}

function hasCalyx(pen, flower) {
  const [red, green] = colorAt(pen, flower, 2, 15);
  return green > red + 40;
}

// `side` goes from -1 at the first petal's left edge to 1 at its right, and `along` from root to rim.
function readRib(pen, flower, side) {
  const colors = [0.5, 0.58, 0.66, 0.74].map((along) => {
    const angle = side * 0.45 * (0.8 + 0.2 * along);
    const radius = 4 + (76 - 15 * side * side) * along;
    return colorAt(pen, flower, radius * Math.sin(angle), -radius * Math.cos(angle));
  });

  if (colors.every((color) => isNear(color, flower.satin, 70))) return "tight";
  if (isNear(colors[0], flower.loop, 3)) return "loop";
  if (isNear(colors[0], gray, 3)) return "gray loop";

  // Unraveled thread may hang across some of the cloth.
  return colors.some((color) => isNear(color, cloth, 25)) ? "bare" : colors.join(" ");
}

export async function savePicture(tab) {
  // Words can't be read from pixels, so they're noted as they're written, and then looked for.
  const written = [];
  const pens = tab.page.CanvasRenderingContext2D.prototype;
  const fillText = pens.fillText;
  pens.fillText = function (words, x, y) {
    if (!this.canvas.isConnected) written.push({ words, at: this.getTransform().transformPoint({ x, y }) });
    fillText.call(this, words, x, y);
  };

  // The file is caught on its way out, and nothing is downloaded.
  tab.page.HTMLAnchorElement.prototype.click = () => {};
  const saved = new Promise((resolve) => {
    tab.page.URL.createObjectURL = (file) => {
      resolve(file);
      return "blob:";
    };
  });

  await tab.click("Save the shawl");
  const bitmap = await createImageBitmap(await saved);
  const pen = new OffscreenCanvas(bitmap.width, bitmap.height).getContext("2d");
  pen.drawImage(bitmap, 0, 0);

  const isInked = ({ at }) =>
    Array.from({ length: 80 }, (_, i) => pen.getImageData(at.x - 40 + i, at.y, 1, 1).data)
      .some((color) => isNear(color, ink, 3));

  return {
    width: bitmap.width,
    height: bitmap.height,
    words: written.filter(isInked).map(({ words }) => words),
    flowerCount: flowers.filter((flower) => hasCalyx(pen, flower)).length,
    firstPetal: (flower) => [-2 / 3, 0, 2 / 3].map((side) => readRib(pen, flowers[flower], side)),
  };
}
