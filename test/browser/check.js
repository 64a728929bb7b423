import { Tab } from "./tab.js";

export const report = [];

// `choice` is the button that begins the show.
export async function test(title, steps, choice) {
  try {
    await steps(await Tab.begin(choice));
    report.push(`ok: ${title}`);
  } catch (error) {
    report.push(`FAILED: ${title}\n${error.stack}`);
  }
}

export function expectEqual(actual, expected) {
  const [got, wanted] = [JSON.stringify(actual), JSON.stringify(expected)];
  if (got !== wanted) throw new Error(`expected ${wanted}, but got ${got}`);
}
