// Runs the file of tests that the address names.
import { report } from "./check.js";

const name = location.search.slice(1);
await import(`./${name}`).catch((error) => report.push(`FAILED: ${name}\n${error.stack}`));
await fetch(`/report/${name}`, { method: "POST", body: report.join("\n") });
