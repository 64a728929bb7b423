// What's written on the stage: the beads' letters, the meter and the tallies.
import { expectEqual, test } from "./check.js";
import { due, phrase, showBegins } from "./phrase.js";

// Each letter on the beads, with the foot that its bead's color stands for.
async function beadsAt(tab, at) {
  await tab.runUntil(at);
  const beads = tab.written.filter(({ words }) => words.length === 1);
  return [...new Set(beads.map(({ words, paper }) => `${words} ${paper === "#f8ecd4" ? "toe" : "heel"}`))].sort();
}

await test("against the computer's dance, Mateo's beads show his own keys", async (tab) => {
  for (const at of [3000, 4000, 9000]) expectEqual(await beadsAt(tab, showBegins + at), ["J heel", "K toe"]);
}, "Solo as Mateo");

await test("Lola's show hers, both when she dances and when the computer does", async (tab) => {
  await tab.play({ d: [0, 800], f: [400], e: [900] }, { from: showBegins });
  expectEqual(await beadsAt(tab, showBegins + 2000), ["D heel", "F toe"]);
  await tab.runUntil(1324);
  await tab.click("Swap roles");
  expectEqual(await beadsAt(tab, 5324), ["D heel", "F toe"]);
}, "Solo as Lola");

await test("between two people, the beads show the dancer's keys", async (tab) => {
  await tab.play({ d: phrase, e: [showBegins + 900] });
  await tab.runUntil(1324);
  await tab.click("Swap roles");
  await tab.play({ j: [0, 800], k: [400] }, { from: 1324 });
  expectEqual(await beadsAt(tab, 3324), ["J heel", "K toe"]);
});

// The meter, and the dancer's tally if it's up.
async function meterAt(tab, at) {
  await tab.runTo(at);
  return [tab.writing(/^Applause/).words, tab.writing(/loop|phrase/)?.words];
}

await test("the meter takes in a repeat with its tally, and holds still through the silence", async (tab) => {
  await tab.play({ d: [...phrase, ...due[0]], j: due[0] });
  expectEqual(await meterAt(tab, 1127), ["Applause 0", undefined]);
  expectEqual(await meterAt(tab, 1129), ["Applause 3", "No loops"]);
  await tab.play({ d: due[1], j: due[1], e: [due[1][0]] });
  for (const at of [2384, 2385, 2536, 4035]) expectEqual((await meterAt(tab, at))[0], "Applause 3");
  expectEqual(await tab.scoresAt(4035), [0, 6]);
  expectEqual(await meterAt(tab, 4037), ["Applause 6", "No loops"]);
  expectEqual(await tab.scoresAt(4037), [6, 6]);
  await tab.click("Swap roles");
  expectEqual(await meterAt(tab, 4124), ["Applause 0", undefined]);
});

await test("on a phone held either way, the meter and even the longest tallies are 11 px, and lie apart", async (tab) => {
  await tab.play({ d: phrase, j: Array.from({ length: 15 }, (_, i) => -276 + i * 90) });
  await tab.runUntil(1574);
  for (const [width, height] of [[568, 320], [390, 800]]) {
    await tab.resize(width, height);
    const [hers, his] = [tab.writing(/^Off the phrase$/), tab.writing(/^3 tight, 12 snags/)];
    const sizes = [hers, his, tab.writing(/^Applause/)].map(({ size }) => size >= 11);
    expectEqual([width, sizes], [width, [true, true, true]]);
    expectEqual([width, 0 < hers.left, hers.right + his.size < his.left, his.right < width], [width, true, true, true]);
  }
});
