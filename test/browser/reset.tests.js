// The stage, after the browser resets its graphics.
import { expectEqual, test } from "./check.js";
import { due, phrase, showBegins } from "./phrase.js";

// Says for each canvas whether it's back as it was, a frame after these are reset.
async function comesBack(tab, canvases) {
  await tab.frame(tab.lastFrame);
  const before = tab.pictures();
  tab.resetGraphics(canvases);
  await tab.frame(tab.lastFrame);
  return tab.pictures().map((picture, i) => picture === before[i]);
}

await test("after the browser resets its graphics, the whole stage comes back, paused or not", async (tab) => {
  await tab.play({ d: [...phrase, ...due[0]], j: due[0], e: [-276] });
  await tab.runUntil(2824);
  await tab.click("Swap roles");
  await tab.runUntil(4824);
  expectEqual(await comesBack(tab), [true, true, true]);
  await tab.click("Pause");
  expectEqual(await comesBack(tab), [true, true, true]);
});

await test("so does any one canvas, at every stage of a show", async (tab) => {
  async function resetEach(stage) {
    for (const [i, canvas] of tab.all("canvas").entries()) {
      expectEqual([stage, i, (await comesBack(tab, [canvas])).every(Boolean)], [stage, i, true]);
    }
  }

  for (const [number, [foot, arm]] of ["de", "ji", "de", "ji"].entries()) {
    const from = number * 6500;
    if (number > 0) await tab.click("Swap roles");
    await tab.play({ [foot]: [...phrase, ...due[0]], [arm]: [showBegins + 900] }, { from });
    await resetEach(`dance ${number + 1}`);
    await tab.runUntil(from + showBegins + 6500);
  }

  await tab.runUntil(showBegins + 30_000);
  await resetEach("the finished shawl");
  await tab.click("Menu");
  await resetEach("the title");
});
