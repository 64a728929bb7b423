// Pauses and their countdowns, and the freezes that cause them.
import { expectEqual, test } from "./check.js";
import { due, firstSteps, lastStep, phrase, showBegins } from "./phrase.js";
import { Tab } from "./tab.js";

await test("a key that beats the first frame after a long freeze pauses the dance, and skips none of it", async (tab) => {
  await tab.play({ d: phrase });
  await tab.runUntil(-176);
  await tab.report("j", showBegins + 60_000);
  await tab.frame(showBegins + 60_010);
  expectEqual(await tab.read(".prompt h2"), ["Paused"]);
});

for (const first of ["keys", "frame"]) {
  await test(`a stop that a freeze has hidden catches nobody, with the ${first} first after it`, async (tab) => {
    await tab.play({ d: [...phrase, ...firstSteps], j: firstSteps });
    if (first === "frame") await tab.frame(1124);
    for (const [letter, at] of [["e", 424], ["d", lastStep], ["j", lastStep], ["j", 1114]]) await tab.report(letter, at);
    await tab.frame(1124);
    expectEqual(await tab.read(".prompt h2"), ["Paused"]);
  });
}

for (const device of ["keys", "pads"]) {
  await test(`on the ${device}, the countdown's last 200 ms go by a press's time, and not by the frames`, async (tab) => {
    await tab.play({ d: [...phrase, ...firstSteps], j: firstSteps }, { device });
    const from = await tab.pauseAt(784);

    // These were made in the countdown, and are reported once it's over.
    await tab.runUntil(from + 1074);
    for (const [letter, at] of [["d", 583], ["d", 724], ["j", 584], ["e", 624]]) await tab.report(letter, from + at, device);
    expectEqual([await tab.scoresAt(from + 1424), tab.texts(".prompt h2")], [[3, 2], ["Petal 2 of 8"]]);
    expectEqual(tab.showsArm(), false);
  });
}

await test(`in "Ready in 1" the spark runs up to where it stopped, and goes on with no jump`, async (tab) => {
  await tab.play({ d: [...phrase, ...due[0], ...due[1].slice(0, 2)], e: [2000] });
  const from = await tab.pauseAt(2174);
  for (const [at, headline, shown] of [
    [424, "Ready in 3", 2174], [1573, "Ready in 2", 2174], [1574, "Ready in 1", 1574], [1832, "Ready in 1", 1832],
    [2173, "Ready in 1", 2173], [2174, "Petal 2 of 8", 2174], [2190, "Petal 2 of 8", 2190],
  ]) {
    await tab.runTo(from + at);

    // A turn of the second repeat takes 1408 ms.
    expectEqual([await tab.read(".prompt h2"), Math.round(due[1][0] + tab.spark * 1408)], [[headline], shown]);
  }
});

// Lola calls a stop, and Mateo strums into it. No frames come between 414 and `thaw`.
async function playThroughFreeze(tab, thaw, first) {
  await tab.play({ d: [...phrase, ...firstSteps] });
  await tab.frame(414);
  expectEqual(tab.showsArm(), false);

  const presses = [["e", 724], ["d", lastStep], ["j", 1124]];
  let wasWarned = false;
  for (let now = thaw; now <= 1524; now += 50) {
    if (first === "frame") await tab.frame(now);
    while (presses[0]?.[1] <= now) await tab.report(...presses.shift());
    if (first === "keys") await tab.frame(now);
    wasWarned ||= now <= 974 && tab.showsArm();
  }

  return { wasWarned, isCaught: (await tab.read(".prompt h2"))[0] === "Caught!" };
}

for (const first of ["keys", "frame"]) {
  await test(`whatever the freeze, only a guitarist who saw the arm is caught, with the ${first} first`, async (tab) => {
    expectEqual(await playThroughFreeze(tab, 424, first), { wasWarned: true, isCaught: true });
    for (let thaw = 524; thaw <= 1524; thaw += 100) {
      const { wasWarned, isCaught } = await playThroughFreeze(await Tab.begin(), thaw, first);
      if (isCaught && !wasWarned) throw new Error(`he was caught unwarned by a freeze until ${thaw}`);
    }
  });
}
