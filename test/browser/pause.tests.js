// Pauses and their countdowns, and the freezes that cause them.
import { expectEqual, test } from "./check.js";
import { due, phrase } from "./phrase.js";
import { Tab } from "./tab.js";

await test("a key that beats the first frame after a long freeze pauses the dance, and skips none of it", async (tab) => {
  await tab.play({ d: phrase });
  await tab.runUntil(3500);
  await tab.report("j", 60_000);
  await tab.frame(60_010);
  expectEqual(await tab.read(".prompt h2"), ["Paused"]);
});

for (const first of ["keys", "frame"]) {
  await test(`a stop that a freeze has hidden catches nobody, with the ${first} first after it`, async (tab) => {
    await tab.play({ d: [...phrase, 3676, 4052], j: [3676, 4052] });
    if (first === "frame") await tab.frame(4800);
    for (const [letter, at] of [["e", 4100], ["d", 4428], ["j", 4428], ["j", 4790]]) await tab.report(letter, at);
    await tab.frame(4800);
    expectEqual(await tab.read(".prompt h2"), ["Paused"]);
  });
}

for (const device of ["keys", "pads"]) {
  await test(`on the ${device}, the countdown's last 200 ms go by a press's time, and not by the frames`, async (tab) => {
    await tab.play({ d: [...phrase, 3676, 4052], j: [3676, 4052] }, { device });
    const from = await tab.pauseAt(4460);

    // These were made in the countdown, and are reported once it's over.
    await tab.runUntil(from + 4750);
    for (const [letter, at] of [["d", 4259], ["d", 4400], ["j", 4260], ["e", 4300]]) await tab.report(letter, from + at, device);
    expectEqual([await tab.scoresAt(from + 5100), tab.texts(".prompt h2")], [[3, 2], ["Petal 2 of 8"]]);
    expectEqual(tab.showsArm(), false);
  });
}

await test(`in "Ready in 1" the spark runs up to where it stopped, and goes on with no jump`, async (tab) => {
  await tab.play({ d: [...phrase, ...due[0], 5156, 5508], e: [5676] });
  const from = await tab.pauseAt(5850);
  for (const [at, headline, shown] of [
    [4100, "Ready in 3", 5850], [5249, "Ready in 2", 5850], [5250, "Ready in 1", 5250], [5508, "Ready in 1", 5508],
    [5849, "Ready in 1", 5849], [5850, "Petal 2 of 8", 5850], [5866, "Petal 2 of 8", 5866],
  ]) {
    await tab.runTo(from + at);

    // A turn of the second repeat takes 1408 ms.
    expectEqual([await tab.read(".prompt h2"), Math.round(5156 + tab.spark * 1408)], [[headline], shown]);
  }
});

// Lola calls a stop, and Mateo strums into it. No frames come between 4090 and `thaw`.
async function playThroughFreeze(tab, thaw, first) {
  await tab.play({ d: [...phrase, 3676, 4052] });
  await tab.frame(4090);
  expectEqual(tab.showsArm(), false);

  const presses = [["e", 4400], ["d", 4428], ["j", 4800]];
  let wasWarned = false;
  for (let now = thaw; now <= 5200; now += 50) {
    if (first === "frame") await tab.frame(now);
    while (presses[0]?.[1] <= now) await tab.report(...presses.shift());
    if (first === "keys") await tab.frame(now);
    wasWarned ||= now <= 4650 && tab.showsArm();
  }

  return { wasWarned, isCaught: (await tab.read(".prompt h2"))[0] === "Caught!" };
}

for (const first of ["keys", "frame"]) {
  await test(`whatever the freeze, only a guitarist who saw the arm is caught, with the ${first} first`, async (tab) => {
    expectEqual(await playThroughFreeze(tab, 4100, first), { wasWarned: true, isCaught: true });
    for (let thaw = 4200; thaw <= 5200; thaw += 100) {
      const { wasWarned, isCaught } = await playThroughFreeze(await Tab.begin(), thaw, first);
      if (isCaught && !wasWarned) throw new Error(`he was caught unwarned by a freeze until ${thaw}`);
    }
  });
}
