// The built page in an iframe. Times are in milliseconds, as phrase.js counts them.
import { showBegins } from "./phrase.js";

// Frames are further apart than the whole allowance, so a frame's time is no use for judging.
const frameGap = 250;

// The browser's clock doesn't begin with the show.
const browserTime = (at) => 5000 + at - showBegins;

const pads = { d: ".lola .first", e: ".lola .arm", j: ".mateo .first", i: ".mateo .arm" };

const settle = () => new Promise((resolve) => setTimeout(resolve));

export class Tab {
  lastFrame = showBegins;

  // What the latest frame wrote on the stage, with the color that was filled in just before it, and
  // its size and its ends in CSS pixels.
  written = [];

  // How far round the hoop the spark was last painted, as a part of a turn from the first bead.
  spark;

  // How many sounds the page has started.
  sounds = 0;

  static async begin(choice = "Two players") {
    const iframe = Object.assign(document.createElement("iframe"), { src: "/", width: 700, height: 500 });
    await new Promise((resolve) => {
      iframe.onload = resolve;
      document.body.replaceChildren(iframe);
    });

    const tab = new Tab(iframe.contentWindow);
    while (!tab.texts("button").includes("Two players")) await tab.frame(showBegins);
    await tab.frame(showBegins);
    await tab.click(choice);
    return tab;
  }

  constructor(page) {
    this.page = page;

    page.AudioBufferSourceNode.prototype.start = () => this.sounds++;

    const { written } = this;
    const pens = page.CanvasRenderingContext2D.prototype;
    const { ellipse, fill, fillText } = pens;
    let paper;
    pens.fill = function (...shape) {
      paper = this.fillStyle;
      fill.apply(this, shape);
    };

    const seeSpark = (x, y) => (this.spark = (Math.atan2(x, -y) / (2 * Math.PI) + 1) % 1);
    pens.ellipse = function (x, y, ...shape) {
      if (this.fillStyle === "#ffffff" && Math.round(Math.hypot(x, y)) === 158) seeSpark(x, y);
      ellipse.call(this, x, y, ...shape);
    };

    pens.fillText = function (words, x, y) {
      const scale = (this.getTransform().d * this.canvas.clientHeight) / this.canvas.height;
      const middle = (this.getTransform().transformPoint({ x, y }).x * this.canvas.clientWidth) / this.canvas.width;
      const half = (this.measureText(words).width * scale) / 2;
      const size = this.font.match(/([\d.]+)px/)[1] * scale;
      written.push({ words, paper, size, left: middle - half, right: middle + half });
      fillText.call(this, words, x, y);
    };
  }

  async frame(at) {
    this.lastFrame = at;
    this.written.length = 0;
    this.page.runFrame(browserTime(at));
    await settle();
  }

  // Gives the page the frames that are due by this time. The last may be well before it.
  async runUntil(at) {
    while (this.lastFrame + frameGap <= at) await this.frame(this.lastFrame + frameGap);
  }

  // Does the same, and ends with a frame at just this time.
  async runTo(at) {
    await this.runUntil(at - 1);
    await this.frame(at);
  }

  // The page makes its sounds one at a time as it opens, and can't play one until it has been made.
  async waitForSounds() {
    for (let made = 0; made < 20; made++) await new Promise((resolve) => this.page.setTimeout(resolve, 60));
  }

  // Tells the page of a press that was made at this time, and gives it no frame.
  async report(letter, at, device = "keys") {
    const [target, event] = device === "keys"
      ? ["main", new this.page.KeyboardEvent("keydown", { key: letter, code: `Key${letter.toUpperCase()}`, bubbles: true })]
      : [pads[letter], new this.page.PointerEvent("pointerdown", { pointerType: "touch", bubbles: true })];
    Object.defineProperty(event, "timeStamp", { value: browserTime(at) });
    this.all(target)[0].dispatchEvent(event);
    await settle();
  }

  // Takes the times for each letter, and makes those presses in order, between the frames.
  async play(times, { device, from = 0 } = {}) {
    const presses = Object.entries(times).flatMap(([letter, list]) => list.map((at) => [letter, from + at]));
    for (const [letter, at] of presses.sort((a, b) => a[1] - b[1])) {
      await this.runUntil(at);
      await this.report(letter, at, device);
    }
  }

  async click(label) {
    await this.frame(this.lastFrame);
    this.all("button").find((button) => button.textContent === label || button.ariaLabel === label).click();
    await this.frame(this.lastFrame);
  }

  // Pauses at this time, and carries on at once. Returns how much later a time in the dance then comes.
  async pauseAt(at) {
    await this.runTo(at);
    await this.click("Pause");
    await this.click("Carry on");
    return 1800;
  }

  all(selector) {
    return [...this.page.document.querySelectorAll(selector)];
  }

  texts(selector) {
    return this.all(selector).map((element) => element.textContent);
  }

  // The page draws what one frame has changed in the next.
  async read(selector) {
    await this.frame(this.lastFrame);
    return this.texts(selector);
  }

  // Whether the canvas has anything above Lola's head, where her raised fan goes.
  showsArm() {
    const [canvas] = this.all("canvas[role=img]");
    const scale = Math.min(canvas.width / 1240, canvas.height / 628);
    const [x, y] = [canvas.width / 2 - 415 * scale, canvas.height / 2 - 238 * scale];
    return canvas.getContext("2d").getImageData(x, y, 1, 1).data[3] > 200;
  }

  async resize(width, height) {
    Object.assign(this.page.frameElement, { width, height });
    await this.frame(this.lastFrame);
  }

  // Does to the canvases what the browser does when it resets its graphics.
  resetGraphics(canvases = this.all("canvas")) {
    for (const canvas of canvases) {
      canvas.dispatchEvent(new this.page.Event("contextlost", { cancelable: true }));
      canvas.getContext("2d").reset();
      canvas.dispatchEvent(new this.page.Event("contextrestored"));
    }
  }

  // What each canvas has on it.
  pictures() {
    return this.all("canvas").map((canvas) => canvas.toDataURL());
  }

  writing(pattern) {
    return this.written.find(({ words }) => pattern.test(words));
  }

  // The size of "Once more" on the stage, or 0 if it isn't there.
  onceMoreSize() {
    const [once, more] = ["Once", "more"].map((word) => this.written.find(({ words }) => words === word));
    return Math.min(once?.size ?? 0, more?.size ?? 0);
  }

  async scoresAt(at) {
    await this.runUntil(at);
    return (await this.read(".score strong")).map(Number);
  }

  // The caption's headline, and the two scores.
  async stateAt(at) {
    const scores = await this.scoresAt(at);
    return [...this.texts(".prompt h2"), ...scores];
  }
}
