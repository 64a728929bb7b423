// When the page starts a sound.
import { expectEqual, test } from "./check.js";
import { due, fiveSteps, invented, phrase, showBegins, together } from "./phrase.js";

// How many sounds are started by frames that come 50 ms apart.
async function soundsUntil(tab, end) {
  const before = tab.sounds;
  while (tab.lastFrame < end) await tab.frame(tab.lastFrame + 50);
  return tab.sounds - before;
}

for (const button of [undefined, "Mute", "Swap roles"]) {
  await test(`the audience claps once it has paid, until ${button ?? "it has had enough"}`, async (tab) => {
    await tab.waitForSounds();
    await tab.play({ d: [...phrase, ...due[0]], e: [0] });
    await tab.frame(824);
    expectEqual(await soundsUntil(tab, 2624), 0);
    const early = await soundsUntil(tab, 3224);
    if (button) await tab.click(button);
    expectEqual([early > 0 && early < 17, await soundsUntil(tab, 4824)], [true, button ? 0 : 17 - early]);
  });
}

// How many sounds a press starts, if it comes just after a frame.
async function soundsOf(tab, letter, at) {
  await tab.runTo(at);
  const before = tab.sounds;
  await tab.report(letter, at);
  return tab.sounds - before;
}

await test("in a countdown, a press makes one sound if it counts, and none if it doesn't", async (tab) => {
  await tab.waitForSounds();
  await tab.play({ ...together(fiveSteps), e: [2000] });
  const from = await tab.pauseAt(2174);
  for (const [letter, at, sounds] of [["d", 1900, 0], ["e", 2100, 0], ["d", 2154, 1], ["d", 2160, 0], ["j", 2165, 1]]) {
    expectEqual([at, await soundsOf(tab, letter, from + at)], [at, sounds]);
  }
});

await test("a stamp that takes a doubtful one's place is heard, like any other", async (tab) => {
  await tab.waitForSounds();

  // These are a quick phrase's first repeat, and she plays its first step again after the pause.
  const steps = [2476, 2570, 2664].map((at) => showBegins + at);
  await tab.play({ d: [...invented([0, 100, 200]), steps[0]] });
  const from = await tab.pauseAt(steps[0] + 24);
  for (const at of steps) expectEqual([at, await soundsOf(tab, "d", from + at)], [at, 1]);
  expectEqual(await tab.scoresAt(from + showBegins + 3400), [9, 0]);
});
