import { report } from "./check.js";

// They share one iframe, so each file has to finish before the next begins.
for (const subject of ["timing", "arm", "pause", "lettering", "sound", "reset", "shawl"]) {
  await import(`./${subject}.tests.js`);
}

await fetch("/report", { method: "POST", body: report.join("\n") });
