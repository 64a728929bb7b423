import { savePicture } from "./picture.js";
import { Tab } from "./tab.js";

const report = [];

async function test(title, steps, choice) {
  try {
    await steps(await Tab.begin(choice));
    report.push(`ok: ${title}`);
  } catch (error) {
    report.push(`FAILED: ${title}\n${error.stack}`);
  }
}

function expectEqual(actual, expected) {
  const [got, wanted] = [JSON.stringify(actual), JSON.stringify(expected)];
  if (got !== wanted) throw new Error(`expected ${wanted}, but got ${got}`);
}

// Three even steps, and when they're due in the first four repeats.
const phrase = [0, 400, 800];
const due = [[3676, 4052, 4428], [5156, 5508, 5860], [6540, 6868, 7196], [7828, 8132, 8436]];

const shifted = (times, errors) => times.map((at, i) => at + errors[i]);

for (const device of ["keys", "pads"]) {
  await test(`on the ${device}, both players get 100 ms and not 101, whenever the frames come`, async (tab) => {
    // A stamp leans away from its step, and a strum lags behind its stamp.
    const repeats = [
      { lean: [100, -100, 100], lag: [-100, 100, 100], scores: [0, 3] },
      { lean: [-100, 100, 0], lag: [101, -101, 0], scores: [6, 4] },
      { lean: [0, 101, 0], lag: [0, 0, 101], scores: [6, 6] },
      { lean: [0, -101, 0], lag: [0, 0, 101], scores: [6, 8] },
    ];

    await tab.play({ d: phrase }, { device });
    for (const [i, { lean, lag, scores }] of repeats.entries()) {
      const stamps = shifted(due[i], lean);
      await tab.play({ d: stamps, j: shifted(stamps, lag) }, { device });
      expectEqual(await tab.scoresAt(due[i][2] + 600), scores);
    }
  });

  await test(`on the ${device}, a press that's reported after a later frame keeps its own time`, async (tab) => {
    await tab.play({ d: phrase }, { device });
    await tab.runUntil(4750);
    for (const at of due[0]) await tab.report("d", at, device);
    await tab.report("j", due[0][0], device);
    expectEqual(await tab.scoresAt(5000), [6, 1]);

    // That repeat has now been sewn.
    await tab.report("j", due[0][2], device);
    expectEqual(await tab.scoresAt(5000), [3, 2]);
  });
}

await test("a key that beats the first frame after a long freeze pauses the dance, and skips none of it", async (tab) => {
  await tab.play({ d: phrase });
  await tab.runUntil(3500);
  await tab.report("j", 60_000);
  await tab.frame(60_010);
  expectEqual(await tab.read(".prompt h2"), ["Paused"]);
});

for (const first of ["keys", "frame"]) {
  await test(`a stop that a freeze has hidden catches nobody, with the ${first} first after it`, async (tab) => {
    await tab.play({ d: [...phrase, 3676, 4052], j: [3676, 4052] });
    if (first === "frame") await tab.frame(4800);
    for (const [letter, at] of [["e", 4100], ["d", 4428], ["j", 4428], ["j", 4790]]) await tab.report(letter, at);
    await tab.frame(4800);
    expectEqual(await tab.read(".prompt h2"), ["Paused"]);
  });
}

// Pauses at this time, and carries on at once. A time in the dance then comes 1800 ms later.
async function pauseAt(tab, at) {
  await tab.runTo(at);
  await tab.click("Pause");
  await tab.click("Carry on");
  return 1800;
}

for (const device of ["keys", "pads"]) {
  await test(`on the ${device}, the countdown's last 200 ms go by a press's time, and not by the frames`, async (tab) => {
    await tab.play({ d: [...phrase, 3676, 4052], j: [3676, 4052] }, { device });
    const from = await pauseAt(tab, 4460);

    // These were made in the countdown, and are reported once it's over.
    await tab.runUntil(from + 4750);
    for (const [letter, at] of [["d", 4259], ["d", 4400], ["j", 4260], ["e", 4300]]) await tab.report(letter, from + at, device);
    expectEqual([await tab.scoresAt(from + 5100), tab.texts(".prompt h2")], [[3, 2], ["Petal 2 of 8"]]);
    expectEqual(tab.showsArm(), false);
  });
}

await test("a stamp that takes a doubtful one's place is heard, like any other", async (tab) => {
  await tab.waitForSounds();

  // These steps are due at 2476, 2570 and 2664, and she plays the first again after the pause.
  await tab.play({ d: [0, 100, 200, 2476] });
  const from = await pauseAt(tab, 2500);
  for (const at of [2476, 2570, 2664]) {
    await tab.runTo(from + at);
    const before = tab.sounds;
    await tab.report("d", from + at);
    expectEqual([at, tab.sounds - before], [at, 1]);
  }

  expectEqual(await tab.scoresAt(from + 3400), [9, 0]);
});

await test(`in "Ready in 1" the spark runs up to where it stopped, and goes on with no jump`, async (tab) => {
  await tab.play({ d: [...phrase, ...due[0], 5156, 5508], e: [5676] });
  const from = await pauseAt(tab, 5850);
  for (const [at, headline, shown] of [
    [4100, "Ready in 3", 5850], [5249, "Ready in 2", 5850], [5250, "Ready in 1", 5250], [5508, "Ready in 1", 5508],
    [5849, "Ready in 1", 5849], [5850, "Petal 2 of 8", 5850], [5866, "Petal 2 of 8", 5866],
  ]) {
    await tab.runTo(from + at);

    // A turn of the second repeat takes 1408 ms.
    expectEqual([await tab.read(".prompt h2"), Math.round(5156 + tab.spark * 1408)], [[headline], shown]);
  }
});

// Lola calls a stop, and Mateo strums into it. No frames come between 4090 and `thaw`.
async function playThroughFreeze(tab, thaw, first) {
  await tab.play({ d: [...phrase, 3676, 4052] });
  await tab.frame(4090);
  expectEqual(tab.showsArm(), false);

  const presses = [["e", 4400], ["d", 4428], ["j", 4800]];
  let wasWarned = false;
  for (let now = thaw; now <= 5200; now += 50) {
    if (first === "frame") await tab.frame(now);
    while (presses[0]?.[1] <= now) await tab.report(...presses.shift());
    if (first === "keys") await tab.frame(now);
    wasWarned ||= now <= 4650 && tab.showsArm();
  }

  return { wasWarned, isCaught: (await tab.read(".prompt h2"))[0] === "Caught!" };
}

for (const first of ["keys", "frame"]) {
  await test(`whatever the freeze, only a guitarist who saw the arm is caught, with the ${first} first`, async (tab) => {
    expectEqual(await playThroughFreeze(tab, 4100, first), { wasWarned: true, isCaught: true });
    for (let thaw = 4200; thaw <= 5200; thaw += 100) {
      const { wasWarned, isCaught } = await playThroughFreeze(await Tab.begin(), thaw, first);
      if (isCaught && !wasWarned) throw new Error(`he was caught unwarned by a freeze until ${thaw}`);
    }
  });
}

for (const device of ["keys", "pads"]) {
  await test(`on the ${device}, an arm that's reported after a stutter stops the repeat that it was pressed in`, async (tab) => {
    const steps = [...due[0], 5156, 5508];
    await tab.play({ d: [...phrase, ...steps], j: steps }, { device });
    await tab.frame(5750);
    await tab.frame(5976);
    for (const [letter, at] of [["e", 5826], ["d", 5860], ["j", 5860]]) await tab.report(letter, at, device);
    for (const at of [5976, 6100, 6250]) await expectOnceMore(tab, at, false);
    expectEqual([await tab.scoresAt(8000), tab.texts(".prompt h2")], [[16, 6], ["A clean stop"]]);
  });
}

async function expectOnceMore(tab, at, isSaid) {
  await tab.runTo(at);
  const caption = `The arm is up. ${isSaid ? "Once more" : "Finish the phrase"}, then not a sound.`;
  expectEqual([at, tab.onceMoreSize() > 0, await tab.read(".prompt p")], [at, isSaid, [caption]]);
}

for (const arm of [4436, 4976]) {
  await test(`the stage and the caption say "Once more" from an arm at ${arm} until the next step`, async (tab) => {
    await tab.play({ d: [...phrase, ...due[0]], j: due[0], e: [arm] });
    expectEqual(tab.onceMoreSize(), 0);
    await expectOnceMore(tab, arm + 1, true);
    await expectOnceMore(tab, 5155, true);
    await expectOnceMore(tab, 5156, false);
    await tab.play({ d: due[1], j: due[1] });
    await expectOnceMore(tab, 6400, false);
    expectEqual([await tab.scoresAt(8000), tab.texts(".prompt h2")], [[6, 6], ["A clean stop"]]);
  });
}

await test("neither says it while a late last stamp could still end the dance", async (tab) => {
  await tab.play({ d: [...phrase, 3676, 4052], e: [4476] });
  await expectOnceMore(tab, 4628, false);
  await expectOnceMore(tab, 4629, true);
});

await test("both say it when the arm goes up by itself, and the stage's is the larger on a phone", async (tab) => {
  await tab.play({ d: phrase });
  await expectOnceMore(tab, 11_812, true);
  for (const [width, height] of [[320, 460], [320, 568], [360, 700], [568, 280], [667, 280], [844, 340]]) {
    await tab.resize(width, height);
    await expectOnceMore(tab, 12_019, true);
    const captionSize = parseFloat(tab.page.getComputedStyle(tab.all(".prompt p")[0]).fontSize);
    expectEqual([width, height, tab.onceMoreSize() > captionSize], [width, height, true]);
  }

  await expectOnceMore(tab, 12_020, false);
});

await test("on a phone held either way, the meter and even the longest tallies are 11 px, and lie apart", async (tab) => {
  await tab.play({ d: phrase, j: Array.from({ length: 15 }, (_, i) => 3400 + i * 90) });
  await tab.runUntil(5250);
  for (const [width, height] of [[568, 320], [390, 800]]) {
    await tab.resize(width, height);
    const [hers, his] = [tab.writing(/^Off the phrase$/), tab.writing(/^3 tight, 12 snags/)];
    const sizes = [hers, his, tab.writing(/^Applause/)].map(({ size }) => size >= 11);
    expectEqual([width, sizes], [width, [true, true, true]]);
    expectEqual([width, 0 < hers.left, hers.right + his.size < his.left, his.right < width], [width, true, true, true]);
  }
});

// Each letter on the beads, with the foot that its bead's color stands for.
async function beadsAt(tab, at) {
  await tab.runUntil(at);
  const beads = tab.written.filter(({ words }) => words.length === 1);
  return [...new Set(beads.map(({ words, paper }) => `${words} ${paper === "#f8ecd4" ? "toe" : "heel"}`))].sort();
}

await test("against the computer's dance, Mateo's beads show his own keys", async (tab) => {
  for (const at of [3000, 4000, 9000]) expectEqual(await beadsAt(tab, at), ["J heel", "K toe"]);
}, "Solo as Mateo");

await test("Lola's show hers, both when she dances and when the computer does", async (tab) => {
  await tab.play({ d: [0, 800], f: [400], e: [900] });
  expectEqual(await beadsAt(tab, 2000), ["D heel", "F toe"]);
  await tab.runUntil(5000);
  await tab.click("Swap roles");
  expectEqual(await beadsAt(tab, 9000), ["D heel", "F toe"]);
}, "Solo as Lola");

await test("between two people, the beads show the dancer's keys", async (tab) => {
  await tab.play({ d: phrase, e: [900] });
  await tab.runUntil(5000);
  await tab.click("Swap roles");
  await tab.play({ j: [0, 800], k: [400] }, { from: 5000 });
  expectEqual(await beadsAt(tab, 7000), ["J heel", "K toe"]);
});

// The meter, and the dancer's tally if it's up.
async function meterAt(tab, at) {
  await tab.runTo(at);
  return [tab.writing(/^Applause/).words, tab.writing(/loop|phrase/)?.words];
}

await test("the meter takes in a repeat with its tally, and holds still through the silence", async (tab) => {
  await tab.play({ d: [...phrase, ...due[0]], j: due[0] });
  expectEqual(await meterAt(tab, 4803), ["Applause 0", undefined]);
  expectEqual(await meterAt(tab, 4805), ["Applause 3", "No loops"]);
  await tab.play({ d: due[1], j: due[1], e: [5156] });
  for (const at of [6060, 6061, 6212, 7711]) expectEqual((await meterAt(tab, at))[0], "Applause 3");
  expectEqual(await tab.scoresAt(7711), [0, 6]);
  expectEqual(await meterAt(tab, 7713), ["Applause 6", "No loops"]);
  expectEqual(await tab.scoresAt(7713), [6, 6]);
  await tab.click("Swap roles");
  expectEqual(await meterAt(tab, 7800), ["Applause 0", undefined]);
});

// How many sounds are started by frames that come 50 ms apart.
async function soundsUntil(tab, end) {
  const before = tab.sounds;
  while (tab.lastFrame < end) await tab.frame(tab.lastFrame + 50);
  return tab.sounds - before;
}

for (const button of [undefined, "Mute", "Swap roles"]) {
  await test(`the audience claps once it has paid, until ${button ?? "it has had enough"}`, async (tab) => {
    await tab.waitForSounds();
    await tab.play({ d: [...phrase, ...due[0]], e: [3676] });
    await tab.frame(4500);
    expectEqual(await soundsUntil(tab, 6300), 0);
    const early = await soundsUntil(tab, 6900);
    if (button) await tab.click(button);
    expectEqual([early > 0 && early < 17, await soundsUntil(tab, 8500)], [true, button ? 0 : 17 - early]);
  });
}

await test("the most daring dance, with a catch, pays 240", async (tab) => {
  const invented = Array.from({ length: 8 }, (_, i) => i * 180);
  const steps = [];
  for (let round = 1, start = 4320; round <= 8; round++) {
    const paced = (time) => Math.floor((time * (100 - 6 * round)) / 100);
    steps.push(...invented.map((at) => start + paced(450) + paced(at)));
    start += paced(2160);
  }

  await tab.play({ d: [...invented, ...steps], j: [...steps, steps[63] + 500] });
  expectEqual(await tab.scoresAt(steps[63] + 2000), [240, 56]);
  expectEqual(tab.writing(/^Applause/).words, "Applause 240");
  expectEqual(tab.texts(".prompt p"), [
    "Mateo strummed into the silence, and unraveled 8 points. Lola takes double applause: 240.",
  ]);
});

await test("if both mash through the longest dance, the guitarist gets just a point a step", async (tab) => {
  const mashed = Array.from({ length: 340 }, (_, i) => 14_400 + i * 125);
  await tab.play({ d: Array.from({ length: 8 }, (_, i) => i * 899) });
  await tab.play({ d: mashed, j: mashed });
  expectEqual([await tab.scoresAt(58_000), tab.texts(".prompt h2")], [[0, 64], ["No trap"]]);
});

for (const [ending, extra, end, button] of [
  ["a catch", { d: [5000] }, 5000, "Play again"],
  ["a clean stop", {}, 6304, "Menu"],
  ["a spoiled stop", { j: [5000] }, 5000, "Menu"],
  ["an unfinished phrase", { k: [3800] }, 4629, "Play again"],
]) {
  await test(`for two seconds after a show ends in ${ending}, no button at all discards it`, async (tab) => {
    for (const [number, [foot, arm]] of ["de", "ji", "de"].entries()) {
      await tab.play({ [foot]: phrase, [arm]: [900] }, { from: number * 5000 });
      await tab.runUntil(number * 5000 + 5000);
      await tab.click("Swap roles");
    }

    const from = 15_000;
    await tab.play({ ...extra, j: [...phrase, ...due[0], ...extra.j ?? []], i: [900] }, { from });
    tab.page.HTMLAnchorElement.prototype.click = () => {};
    const state = () => tab.read(".score strong, .marquee p, .prompt h2");
    let finished;
    for (const at of [0, 1, 700, 1400, 1999].map((age) => from + end + age)) {
      await tab.runTo(at);
      finished ??= await state();
      for (const each of tab.all("header button, footer button")) each.click();
      expectEqual([at, await state()], [at, finished]);
    }

    expectEqual(/the shawl/.test(finished.at(-1)), true);
    await tab.frame(from + end + 2000);
    await tab.click(button);
    expectEqual(await tab.read(".marquee p"), button === "Menu" ? [] : ["Dance 1 of 4"]);
  });
}

// Says for each canvas whether it's back as it was, a frame after these are reset.
async function comesBack(tab, canvases) {
  await tab.frame(tab.lastFrame);
  const before = tab.pictures();
  tab.resetGraphics(canvases);
  await tab.frame(tab.lastFrame);
  return tab.pictures().map((picture, i) => picture === before[i]);
}

await test("after the browser resets its graphics, the whole stage comes back, paused or not", async (tab) => {
  await tab.play({ d: [...phrase, ...due[0]], j: due[0], e: [3400] });
  await tab.runUntil(6500);
  await tab.click("Swap roles");
  await tab.runUntil(8500);
  expectEqual(await comesBack(tab), [true, true, true]);
  await tab.click("Pause");
  expectEqual(await comesBack(tab), [true, true, true]);
});

await test("so does any one canvas, at every stage of a show", async (tab) => {
  async function resetEach(stage) {
    for (const [i, canvas] of tab.all("canvas").entries()) {
      expectEqual([stage, i, (await comesBack(tab, [canvas])).every(Boolean)], [stage, i, true]);
    }
  }

  for (const [number, [foot, arm]] of ["de", "ji", "de", "ji"].entries()) {
    const from = number * 6500;
    if (number > 0) await tab.click("Swap roles");
    await tab.play({ [foot]: [...phrase, ...due[0]], [arm]: [900] }, { from });
    await resetEach(`dance ${number + 1}`);
    await tab.runUntil(from + 6500);
  }

  await tab.runUntil(30_000);
  await resetEach("the finished shawl");
  await tab.click("Menu");
  await resetEach("the title");
});

await test("the saved picture has each dance's stitches and slips, and the final scores", async (tab) => {
  const [first, second, third] = due[0];
  const stamps = [...phrase, ...due[0]];
  const dances = [
    { d: stamps, e: [3400], j: [second] },
    { j: stamps, i: [3400], d: [first, second] },
    // Lola's last stamp is late, so her loops are gray.
    { d: [...phrase, first, second, third + 150], e: [3400], j: [first] },
    // She strums into the silence, and the shawl is saved before that petal has come undone.
    { j: stamps, i: [3400], d: [...due[0], 5000] },
  ];

  for (const [number, presses] of dances.entries()) {
    const from = number * 7000;
    await tab.runUntil(from);
    if (number > 0) await tab.click("Swap roles");
    await tab.play(presses, { from });
  }

  const picture = await savePicture(tab);
  expectEqual([picture.width, picture.height, picture.flowerCount], [1760, 1300, 4]);
  expectEqual([0, 1, 2, 3].map((flower) => picture.firstPetal(flower)), [
    ["loop", "tight", "loop"],
    ["tight", "tight", "loop"],
    ["tight", "gray loop", "gray loop"],
    ["bare", "bare", "bare"],
  ]);
  expectEqual(picture.words, ["Lola 11", "Mateo 14"]);
});

await fetch("/report", { method: "POST", body: report.join("\n") });
