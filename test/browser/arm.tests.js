// The raised arm, and what the stage and the caption say of it.
import { expectEqual, test } from "./check.js";
import { due, firstSteps, lastStep, phrase } from "./phrase.js";

async function expectOnceMore(tab, at, isSaid) {
  await tab.runTo(at);
  const caption = `The arm is up. ${isSaid ? "Once more" : "Finish the phrase"}, then not a sound.`;
  expectEqual([at, tab.onceMoreSize() > 0, await tab.read(".prompt p")], [at, isSaid, [caption]]);
}

for (const device of ["keys", "pads"]) {
  await test(`on the ${device}, an arm that's reported after a stutter stops the repeat that it was pressed in`, async (tab) => {
    const steps = [...due[0], ...due[1].slice(0, 2)];
    await tab.play({ d: [...phrase, ...steps], j: steps }, { device });
    await tab.frame(2074);
    await tab.frame(2300);
    for (const [letter, at] of [["e", 2150], ["d", due[1][2]], ["j", due[1][2]]]) await tab.report(letter, at, device);
    for (const at of [2300, 2424, 2574]) await expectOnceMore(tab, at, false);
    expectEqual([await tab.scoresAt(4324), tab.texts(".prompt h2")], [[16, 6], ["A clean stop"]]);
  });
}

for (const arm of [760, 1300]) {
  await test(`the stage and the caption say "Once more" from an arm at ${arm} until the next step`, async (tab) => {
    await tab.play({ d: [...phrase, ...due[0]], j: due[0], e: [arm] });
    expectEqual(tab.onceMoreSize(), 0);
    await expectOnceMore(tab, arm + 1, true);
    await expectOnceMore(tab, due[1][0] - 1, true);
    await expectOnceMore(tab, due[1][0], false);
    await tab.play({ d: due[1], j: due[1] });
    await expectOnceMore(tab, 2724, false);
    expectEqual([await tab.scoresAt(4324), tab.texts(".prompt h2")], [[6, 6], ["A clean stop"]]);
  });
}

await test("neither says it while a late last stamp could still end the dance", async (tab) => {
  await tab.play({ d: [...phrase, ...firstSteps], e: [800] });
  await expectOnceMore(tab, lastStep + 200, false);
  await expectOnceMore(tab, lastStep + 201, true);
});

await test("both say it when the arm goes up by itself, and the stage's is the larger on a phone", async (tab) => {
  await tab.play({ d: phrase });
  await expectOnceMore(tab, 8136, true);
  for (const [width, height] of [[320, 460], [320, 568], [360, 700], [568, 280], [667, 280], [844, 340]]) {
    await tab.resize(width, height);
    await expectOnceMore(tab, 8343, true);
    const captionSize = parseFloat(tab.page.getComputedStyle(tab.all(".prompt p")[0]).fontSize);
    expectEqual([width, height, tab.onceMoreSize() > captionSize], [width, height, true]);
  }

  await expectOnceMore(tab, 8344, false);
});
