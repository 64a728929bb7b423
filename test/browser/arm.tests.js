// The raised arm, and what the stage and the caption say of it.
import { expectEqual, test } from "./check.js";
import { due, phrase } from "./phrase.js";

async function expectOnceMore(tab, at, isSaid) {
  await tab.runTo(at);
  const caption = `The arm is up. ${isSaid ? "Once more" : "Finish the phrase"}, then not a sound.`;
  expectEqual([at, tab.onceMoreSize() > 0, await tab.read(".prompt p")], [at, isSaid, [caption]]);
}

for (const device of ["keys", "pads"]) {
  await test(`on the ${device}, an arm that's reported after a stutter stops the repeat that it was pressed in`, async (tab) => {
    const steps = [...due[0], 5156, 5508];
    await tab.play({ d: [...phrase, ...steps], j: steps }, { device });
    await tab.frame(5750);
    await tab.frame(5976);
    for (const [letter, at] of [["e", 5826], ["d", 5860], ["j", 5860]]) await tab.report(letter, at, device);
    for (const at of [5976, 6100, 6250]) await expectOnceMore(tab, at, false);
    expectEqual([await tab.scoresAt(8000), tab.texts(".prompt h2")], [[16, 6], ["A clean stop"]]);
  });
}

for (const arm of [4436, 4976]) {
  await test(`the stage and the caption say "Once more" from an arm at ${arm} until the next step`, async (tab) => {
    await tab.play({ d: [...phrase, ...due[0]], j: due[0], e: [arm] });
    expectEqual(tab.onceMoreSize(), 0);
    await expectOnceMore(tab, arm + 1, true);
    await expectOnceMore(tab, 5155, true);
    await expectOnceMore(tab, 5156, false);
    await tab.play({ d: due[1], j: due[1] });
    await expectOnceMore(tab, 6400, false);
    expectEqual([await tab.scoresAt(8000), tab.texts(".prompt h2")], [[6, 6], ["A clean stop"]]);
  });
}

await test("neither says it while a late last stamp could still end the dance", async (tab) => {
  await tab.play({ d: [...phrase, 3676, 4052], e: [4476] });
  await expectOnceMore(tab, 4628, false);
  await expectOnceMore(tab, 4629, true);
});

await test("both say it when the arm goes up by itself, and the stage's is the larger on a phone", async (tab) => {
  await tab.play({ d: phrase });
  await expectOnceMore(tab, 11_812, true);
  for (const [width, height] of [[320, 460], [320, 568], [360, 700], [568, 280], [667, 280], [844, 340]]) {
    await tab.resize(width, height);
    await expectOnceMore(tab, 12_019, true);
    const captionSize = parseFloat(tab.page.getComputedStyle(tab.all(".prompt p")[0]).fontSize);
    expectEqual([width, height, tab.onceMoreSize() > captionSize], [width, height, true]);
  }

  await expectOnceMore(tab, 12_020, false);
});
