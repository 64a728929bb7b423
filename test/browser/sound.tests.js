// When the page starts a sound.
import { expectEqual, test } from "./check.js";
import { due, phrase } from "./phrase.js";

// How many sounds are started by frames that come 50 ms apart.
async function soundsUntil(tab, end) {
  const before = tab.sounds;
  while (tab.lastFrame < end) await tab.frame(tab.lastFrame + 50);
  return tab.sounds - before;
}

for (const button of [undefined, "Mute", "Swap roles"]) {
  await test(`the audience claps once it has paid, until ${button ?? "it has had enough"}`, async (tab) => {
    await tab.waitForSounds();
    await tab.play({ d: [...phrase, ...due[0]], e: [3676] });
    await tab.frame(4500);
    expectEqual(await soundsUntil(tab, 6300), 0);
    const early = await soundsUntil(tab, 6900);
    if (button) await tab.click(button);
    expectEqual([early > 0 && early < 17, await soundsUntil(tab, 8500)], [true, button ? 0 : 17 - early]);
  });
}

await test("a stamp that takes a doubtful one's place is heard, like any other", async (tab) => {
  await tab.waitForSounds();

  // These steps are due at 2476, 2570 and 2664, and she plays the first again after the pause.
  await tab.play({ d: [0, 100, 200, 2476] });
  const from = await tab.pauseAt(2500);
  for (const at of [2476, 2570, 2664]) {
    await tab.runTo(from + at);
    const before = tab.sounds;
    await tab.report("d", from + at);
    expectEqual([at, tab.sounds - before], [at, 1]);
  }

  expectEqual(await tab.scoresAt(from + 3400), [9, 0]);
});
