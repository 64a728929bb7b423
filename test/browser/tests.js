import { Tab } from "./tab.js";

const report = [];

async function test(title, steps) {
  try {
    await steps(await Tab.begin());
    report.push(`ok: ${title}`);
  } catch (error) {
    report.push(`FAILED: ${title}\n${error.stack}`);
  }
}

function expectEqual(actual, expected) {
  const [got, wanted] = [JSON.stringify(actual), JSON.stringify(expected)];
  if (got !== wanted) throw new Error(`expected ${wanted}, but got ${got}`);
}

// Three even steps, and when they're due in the first four repeats.
const phrase = [0, 400, 800];
const due = [[3676, 4052, 4428], [5156, 5508, 5860], [6540, 6868, 7196], [7828, 8132, 8436]];

const shifted = (times, errors) => times.map((at, i) => at + errors[i]);

for (const device of ["keys", "pads"]) {
  await test(`on the ${device}, both players get 100 ms and not 101, whenever the frames come`, async (tab) => {
    // A stamp leans away from its step, and a strum lags behind its stamp.
    const repeats = [
      { lean: [100, -100, 100], lag: [-100, 100, 100], scores: [0, 3] },
      { lean: [-100, 100, 0], lag: [101, -101, 0], scores: [6, 4] },
      { lean: [0, 101, 0], lag: [0, 0, 101], scores: [6, 6] },
      { lean: [0, -101, 0], lag: [0, 0, 101], scores: [6, 8] },
    ];

    await tab.play({ d: phrase }, { device });
    for (const [i, { lean, lag, scores }] of repeats.entries()) {
      const stamps = shifted(due[i], lean);
      await tab.play({ d: stamps, j: shifted(stamps, lag) }, { device });
      expectEqual(await tab.scoresAt(due[i][2] + 600), scores);
    }
  });

  await test(`on the ${device}, a press that's reported after a later frame keeps its own time`, async (tab) => {
    await tab.play({ d: phrase }, { device });
    await tab.runUntil(4750);
    for (const at of due[0]) await tab.report("d", at, device);
    await tab.report("j", due[0][0], device);
    expectEqual(await tab.scoresAt(5000), [6, 1]);
  });
}

await test("a key that beats the first frame after a long freeze pauses the dance, and skips none of it", async (tab) => {
  await tab.play({ d: phrase });
  await tab.runUntil(3500);
  await tab.report("j", 60_000);
  await tab.frame(60_010);
  expectEqual(await tab.read(".prompt h2"), ["Paused"]);
});

await fetch("/report", { method: "POST", body: report.join("\n") });
