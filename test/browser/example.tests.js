// The first dance that README.md gives, step by step.
import { expectEqual, test } from "./check.js";
import { due, phrase, sixthStep } from "./phrase.js";

const caption = (tab) => tab.read(".prompt h2, .prompt p");

for (const [strums, headline, detail, scores] of [
  [[], "A clean stop", "Lola takes 16 in applause, with a flourish.", [19, 5]],
  [[due[2][0]], "Caught!", "Lola takes double applause, with a flourish: 32.", [35, 2]],
]) {
  await test(`the first dance runs as shown, and ends in "${headline}"`, async (tab) => {
    expectEqual((await caption(tab))[0], "Lola, invent a phrase");
    await tab.play({ d: [phrase[0], phrase[2]], f: [phrase[1]] });
    expectEqual((await caption(tab))[1], "That's 3 steps. Stand still to keep them.");
    await tab.runTo(phrase[2] + 900);
    expectEqual((await caption(tab))[0], "Listen to it once");

    await tab.runTo(-376);
    expectEqual((await caption(tab))[0], "Petal 1 of 8");
    const heels = [due[0][0], due[0][2]];
    await tab.play({ d: heels, j: heels, f: [due[0][1]] });
    await tab.runTo(1400);
    expectEqual([/tight/, /loop/, /^Applause/].map((words) => tab.writing(words).words), ["2 tight  +2", "1 loop  +3", "Applause 3"]);

    await tab.play({ d: [due[1][0], sixthStep], f: [due[1][1]], j: due[1], e: [2000] });
    expectEqual(await caption(tab), ["Petal 2 of 8", "The arm is up. Finish the phrase, then not a sound."]);

    await tab.play({ j: strums });
    await tab.runTo(sixthStep + 2000);
    expectEqual(await tab.stateAt(tab.lastFrame), [headline, ...scores]);
    expectEqual(tab.texts(".prompt p")[0].endsWith(detail), true);
    await tab.click("Swap roles");
    expectEqual((await caption(tab))[0], "Mateo, invent a phrase");
  });
}
