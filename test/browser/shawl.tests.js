// The finished shawl, and its saved picture.
import { expectEqual, test } from "./check.js";
import { due, phrase, showBegins } from "./phrase.js";
import { savePicture } from "./picture.js";

for (const [ending, extra, end, button] of [
  ["a catch", { d: [1324] }, 1324, "Play again"],
  ["a clean stop", {}, 2628, "Menu"],
  ["a spoiled stop", { j: [1324] }, 1324, "Menu"],
  ["an unfinished phrase", { k: [124] }, 953, "Play again"],
]) {
  await test(`for two seconds after a show ends in ${ending}, no button at all discards it`, async (tab) => {
    for (const [number, [foot, arm]] of ["de", "ji", "de"].entries()) {
      await tab.play({ [foot]: phrase, [arm]: [showBegins + 900] }, { from: number * 5000 });
      await tab.runUntil(showBegins + (number + 1) * 5000);
      await tab.click("Swap roles");
    }

    const from = 15_000;
    await tab.play({ ...extra, j: [...phrase, ...due[0], ...extra.j ?? []], i: [showBegins + 900] }, { from });
    tab.page.HTMLAnchorElement.prototype.click = () => {};
    const state = () => tab.read(".score strong, .marquee p, .prompt h2");
    let finished;
    for (const at of [0, 1, 700, 1400, 1999].map((age) => from + end + age)) {
      await tab.runTo(at);
      finished ??= await state();
      for (const each of tab.all("header button, footer button")) each.click();
      expectEqual([at, await state()], [at, finished]);
    }

    expectEqual(/the shawl/.test(finished.at(-1)), true);
    await tab.frame(from + end + 2000);
    await tab.click(button);
    expectEqual(await tab.read(".marquee p"), button === "Menu" ? [] : ["Dance 1 of 4"]);
  });
}

await test("the saved picture has each dance's stitches and slips, and the final scores", async (tab) => {
  const [first, second, third] = due[0];
  const stamps = [...phrase, ...due[0]];
  const dances = [
    { d: stamps, e: [-276], j: [second] },
    { j: stamps, i: [-276], d: [first, second] },
    // Lola's last stamp is late, so her loops are gray.
    { d: [...phrase, first, second, third + 150], e: [-276], j: [first] },
    // She strums into the silence, and the shawl is saved before that petal has come undone.
    { j: stamps, i: [-276], d: [...due[0], 1324] },
  ];

  for (const [number, presses] of dances.entries()) {
    const from = number * 7000;
    await tab.runUntil(showBegins + from);
    if (number > 0) await tab.click("Swap roles");
    await tab.play(presses, { from });
  }

  const picture = await savePicture(tab);
  expectEqual([picture.width, picture.height, picture.flowerCount], [1760, 1300, 4]);
  expectEqual([0, 1, 2, 3].map((flower) => picture.firstPetal(flower)), [
    ["loop", "tight", "loop"],
    ["tight", "tight", "loop"],
    ["tight", "gray loop", "gray loop"],
    ["bare", "bare", "bare"],
  ]);
  expectEqual(picture.words, ["Lola 11", "Mateo 14"]);
});
