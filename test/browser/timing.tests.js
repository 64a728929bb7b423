// A press goes by its own time, whenever the frames come.
import { expectEqual, test } from "./check.js";
import { due, invented, phrase, showBegins } from "./phrase.js";

const shifted = (times, errors) => times.map((at, i) => at + errors[i]);

for (const device of ["keys", "pads"]) {
  await test(`on the ${device}, both players get 100 ms and not 101, whenever the frames come`, async (tab) => {
    // A stamp leans away from its step, and a strum lags behind its stamp.
    const repeats = [
      { lean: [100, -100, 100], lag: [-100, 100, 100], scores: [0, 3] },
      { lean: [-100, 100, 0], lag: [101, -101, 0], scores: [6, 4] },
      { lean: [0, 101, 0], lag: [0, 0, 101], scores: [6, 6] },
      { lean: [0, -101, 0], lag: [0, 0, 101], scores: [6, 8] },
    ];

    await tab.play({ d: phrase }, { device });
    for (const [i, { lean, lag, scores }] of repeats.entries()) {
      const stamps = shifted(due[i], lean);
      await tab.play({ d: stamps, j: shifted(stamps, lag) }, { device });
      expectEqual(await tab.scoresAt(due[i][2] + 600), scores);
    }
  });

  await test(`on the ${device}, a press that's reported after a later frame keeps its own time`, async (tab) => {
    await tab.play({ d: phrase }, { device });
    await tab.runUntil(1074);
    for (const at of due[0]) await tab.report("d", at, device);
    await tab.report("j", due[0][0], device);
    expectEqual(await tab.scoresAt(1324), [6, 1]);

    // That repeat has now been sewn.
    await tab.report("j", due[0][2], device);
    expectEqual(await tab.scoresAt(1324), [3, 2]);
  });
}

await test("the most daring dance, with a catch, pays 240", async (tab) => {
  const eight = Array.from({ length: 8 }, (_, i) => i * 180);
  const steps = [];
  for (let round = 1, start = showBegins + 4320; round <= 8; round++) {
    const paced = (time) => Math.floor((time * (100 - 6 * round)) / 100);
    steps.push(...eight.map((at) => start + paced(450) + paced(at)));
    start += paced(2160);
  }

  await tab.play({ d: [...invented(eight), ...steps], j: [...steps, steps[63] + 500] });
  expectEqual(await tab.scoresAt(steps[63] + 2000), [240, 56]);
  expectEqual(tab.writing(/^Applause/).words, "Applause 240");
  expectEqual(tab.texts(".prompt p"), [
    "Mateo strummed into the silence, and unraveled 8 points. Lola takes double applause: 240.",
  ]);
});

await test("if both mash through the longest dance, the guitarist gets just a point a step", async (tab) => {
  const mashed = Array.from({ length: 340 }, (_, i) => showBegins + 14_400 + i * 125);
  await tab.play({ d: invented(Array.from({ length: 8 }, (_, i) => i * 899)) });
  await tab.play({ d: mashed, j: mashed });
  expectEqual([await tab.scoresAt(showBegins + 58_000), tab.texts(".prompt h2")], [[0, 64], ["No trap"]]);
});
