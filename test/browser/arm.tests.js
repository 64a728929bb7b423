// The raised arm, and what the stage and the caption say of it.
import { expectEqual, test } from "./check.js";
import { due, firstSteps, fiveSteps, lastStep, phrase, sixthStep, together } from "./phrase.js";

async function expectOnceMore(tab, at, isSaid) {
  await tab.runTo(at);
  const caption = `The arm is up. ${isSaid ? "Once more" : "Finish the phrase"}, then not a sound.`;
  expectEqual([at, tab.onceMoreSize() > 0, await tab.read(".prompt p")], [at, isSaid, [caption]]);
}

for (const device of ["keys", "pads"]) {
  await test(`on the ${device}, an arm that's reported after a stutter stops the repeat that it was pressed in`, async (tab) => {
    await tab.play({ d: [...phrase, ...fiveSteps], j: fiveSteps }, { device });
    await tab.frame(2074);
    await tab.frame(2300);
    for (const [letter, at] of [["e", 2150], ["d", sixthStep], ["j", sixthStep]]) await tab.report(letter, at, device);
    for (const at of [2300, 2424, 2574]) await expectOnceMore(tab, at, false);
    expectEqual([await tab.scoresAt(4324), tab.texts(".prompt h2")], [[16, 6], ["A clean stop"]]);
  });
}

for (const [pressed, petals, scores] of [[7900, 7, [37, 21]], [7950, 8, [32, 24]]]) {
  await test(`an arm at ${pressed} stops after ${petals} petals, though it's reported once it's up by itself`, async (tab) => {
    await tab.play(together(due.slice(0, 7).flat()));
    await tab.runTo(8200);
    await tab.report("e", pressed);
    if (petals === 8) await tab.play({ d: [due[7][0], due[7][2]], f: [due[7][1]], j: due[7] });
    expectEqual(await tab.stateAt(11_000), ["A clean stop", ...scores]);
  });
}

for (const arm of [760, 1300]) {
  await test(`the stage and the caption say "Once more" from an arm at ${arm} until the next step`, async (tab) => {
    await tab.play({ d: [...phrase, ...due[0]], j: due[0], e: [arm] });
    expectEqual(tab.onceMoreSize(), 0);
    await expectOnceMore(tab, arm + 1, true);
    await expectOnceMore(tab, due[1][0] - 1, true);
    await expectOnceMore(tab, due[1][0], false);
    await tab.play({ d: due[1], j: due[1] });
    await expectOnceMore(tab, 2724, false);
    expectEqual([await tab.scoresAt(4324), tab.texts(".prompt h2")], [[6, 6], ["A clean stop"]]);
  });
}

await test("neither says it while a late last stamp could still end the dance", async (tab) => {
  await tab.play({ d: [...phrase, ...firstSteps], e: [800] });
  await expectOnceMore(tab, lastStep + 200, false);
  await expectOnceMore(tab, lastStep + 201, true);
});

await test("both say it when the arm goes up by itself, and the stage's is the larger on a phone", async (tab) => {
  await tab.play({ d: phrase });
  await expectOnceMore(tab, 8136, true);
  for (const [width, height] of [[320, 460], [320, 568], [360, 700], [568, 280], [667, 280], [844, 340]]) {
    await tab.resize(width, height);
    await expectOnceMore(tab, 8343, true);
    const captionSize = parseFloat(tab.page.getComputedStyle(tab.all(".prompt p")[0]).fontSize);
    expectEqual([width, height, tab.onceMoreSize() > captionSize], [width, height, true]);
  }

  await expectOnceMore(tab, 8344, false);
});
