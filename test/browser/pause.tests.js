// Pauses and their countdowns, and the freezes that cause them.
import { expectEqual, test } from "./check.js";
import { due, firstSteps, fiveSteps, lastStep, phrase, showBegins, sixthStep, together } from "./phrase.js";
import { Tab } from "./tab.js";

await test("a key that beats the first frame after a long freeze pauses the dance, and skips none of it", async (tab) => {
  await tab.play({ d: phrase });
  await tab.runUntil(-176);
  await tab.report("j", showBegins + 60_000);
  await tab.frame(showBegins + 60_010);
  expectEqual(await tab.read(".prompt h2"), ["Paused"]);
});

for (const first of ["keys", "frame"]) {
  await test(`a stop that a freeze has hidden catches nobody, with the ${first} first after it`, async (tab) => {
    await tab.play({ d: [...phrase, ...firstSteps], j: firstSteps });
    if (first === "frame") await tab.frame(1124);
    for (const [letter, at] of [["e", 424], ["d", lastStep], ["j", lastStep], ["j", 1114]]) await tab.report(letter, at);
    await tab.frame(1124);
    expectEqual(await tab.read(".prompt h2"), ["Paused"]);
  });
}

for (const device of ["keys", "pads"]) {
  await test(`on the ${device}, the countdown's last 200 ms go by a press's time, and not by the frames`, async (tab) => {
    await tab.play({ d: [...phrase, ...firstSteps], j: firstSteps }, { device });
    const from = await tab.pauseAt(784);

    // These were made in the countdown, and are reported once it's over.
    await tab.runUntil(from + 1074);
    for (const [letter, at] of [["d", 583], ["d", 724], ["j", 584], ["e", 624]]) await tab.report(letter, from + at, device);
    expectEqual([await tab.scoresAt(from + 1424), tab.texts(".prompt h2")], [[3, 2], ["Petal 2 of 8"]]);
    expectEqual(tab.showsArm(), false);
  });
}

await test(`in "Ready in 1" the spark runs up to where it stopped, and goes on with no jump`, async (tab) => {
  await tab.play({ d: [...phrase, ...fiveSteps], e: [2000] });
  const from = await tab.pauseAt(2174);
  for (const [at, headline, shown] of [
    [424, "Ready in 3", 2174], [1573, "Ready in 2", 2174], [1574, "Ready in 1", 1574], [1832, "Ready in 1", 1832],
    [2173, "Ready in 1", 2173], [2174, "Petal 2 of 8", 2174], [2190, "Petal 2 of 8", 2190],
  ]) {
    await tab.runTo(from + at);

    // A turn of the second repeat takes 1408 ms.
    expectEqual([await tab.read(".prompt h2"), Math.round(due[1][0] + tab.spark * 1408)], [[headline], shown]);
  }
});

for (const [strum, ending] of [[2799, ["A clean stop", 16, 6]], [2800, ["Caught!", 32, 3]]]) {
  await test(`after a pause at 2800, in the silence, a strum at ${strum} gives "${ending[0]}"`, async (tab) => {
    await tab.play({ ...together([...fiveSteps, sixthStep]), e: [2000] });
    const from = await tab.pauseAt(2800);
    await tab.play({ j: [strum] }, { from });
    expectEqual(await tab.stateAt(from + 4400), ending);
  });
}

for (const [fate, presses, scores] of [
  ["meets a stamp that's 100 ms early", { j: [1984], d: [2084] }, [16, 6]],
  ["misses one that's exact", { j: [1984], d: [sixthStep] }, [19, 5]],
  ["is taken back if he strums again", { j: [1984, sixthStep], d: [sixthStep] }, [16, 6]],
]) {
  await test(`a strum in the countdown that's nearer to a step he has played ${fate}`, async (tab) => {
    await tab.play({ ...together(fiveSteps), e: [2000] });
    const from = await tab.pauseAt(2174);
    await tab.play(presses, { from });
    expectEqual(await tab.stateAt(from + 4400), ["A clean stop", ...scores]);
  });
}

await test("a countdown adds no step to a phrase that's being invented, and raises no arm", async (tab) => {
  await tab.play({ d: [phrase[0]], f: [phrase[1]] });
  const pause = phrase[1] + 300;
  const from = await tab.pauseAt(pause);
  await tab.play({ d: [pause - 60, pause + 100], e: [pause - 40] }, { from });
  await tab.runTo(from + pause + 100);
  expectEqual(await tab.read(".prompt p"), ["That's 3 steps. Stand still to keep them."]);

  // Her loops only score if this is the phrase.
  await tab.play({ d: [due[0][0], due[0][2]], f: [due[0][1]] }, { from });
  expectEqual(await tab.stateAt(from + due[1][0]), ["Petal 2 of 8", 9, 0]);
});

await test("a pause during the countdown begins it afresh, and loses nothing", async (tab) => {
  await tab.play({ ...together(fiveSteps), e: [2000] });
  await tab.pauseAt(2174);
  await tab.runTo(2174 + 700);
  expectEqual(await tab.read(".prompt h2"), ["Ready in 2"]);
  const from = 700 + (await tab.pauseAt(2174 + 700));
  expectEqual(await tab.read(".prompt h2"), ["Ready in 3"]);
  await tab.play({ d: [2154], j: [2154] }, { from });
  expectEqual(await tab.stateAt(from + 4400), ["A clean stop", 16, 6]);
});

await test("a countdown takes the same presses once the roles have swapped", async (tab) => {
  let from = 0;
  for (const [heel, toe, strum, arm] of ["dfje", "jkfi"]) {
    if (from > 0) await tab.click("Swap roles");
    await tab.play({ ...together(fiveSteps, [heel, toe, strum]), [arm]: [2000] }, { from });
    from += await tab.pauseAt(from + 2174);
    await tab.play({ [heel]: [2154], [strum]: [2154] }, { from });
    await tab.runTo(from + 4400);
    from += 4400 - showBegins;
  }

  expectEqual(await tab.stateAt(tab.lastFrame), ["A clean stop", 22, 22]);
});

// Lola calls a stop, and Mateo strums into it. No frames come between 414 and `thaw`.
async function playThroughFreeze(tab, thaw, first) {
  await tab.play({ d: [...phrase, ...firstSteps] });
  await tab.frame(414);
  expectEqual(tab.showsArm(), false);

  const presses = [["e", 724], ["d", lastStep], ["j", 1124]];
  let wasWarned = false;
  for (let now = thaw; now <= 1524; now += 50) {
    if (first === "frame") await tab.frame(now);
    while (presses[0]?.[1] <= now) await tab.report(...presses.shift());
    if (first === "keys") await tab.frame(now);
    wasWarned ||= now <= 974 && tab.showsArm();
  }

  return { wasWarned, isCaught: (await tab.read(".prompt h2"))[0] === "Caught!" };
}

for (const first of ["keys", "frame"]) {
  await test(`whatever the freeze, only a guitarist who saw the arm is caught, with the ${first} first`, async (tab) => {
    expectEqual(await playThroughFreeze(tab, 424, first), { wasWarned: true, isCaught: true });
    for (let thaw = 524; thaw <= 1524; thaw += 100) {
      const { wasWarned, isCaught } = await playThroughFreeze(await Tab.begin(), thaw, first);
      if (isCaught && !wasWarned) throw new Error(`he was caught unwarned by a freeze until ${thaw}`);
    }
  });
}
