#!/usr/bin/env node
// The longest sentence that's allowed, and lines far beyond it, each get an answer within seconds.
import assert from "node:assert/strict";
import { withPage } from "./chromium.mjs";

const records = JSON.stringify(
  Array.from({ length: 1000 }, (_, town) => ({
    text: `Ada flew to town ${town} on Monday and came back on Friday`,
    entities: [{ start: 0, end: 3, label: "Person" }],
  })),
);

// Each of these takes a few seconds at most, and the limit leaves room for a busy machine.
async function promptly(what, step) {
  const start = Date.now();
  await step();
  const seconds = (Date.now() - start) / 1000;
  console.log(`${what}: ${seconds} s`);
  assert.ok(seconds < 30, `${what} took ${seconds} s`);
}

await withPage(async (page) => {
  await page.load();
  const lines = [records, `Records: ${records}`, "go ".repeat(300_000), "7-X 8 ".repeat(500)];
  await promptly("pasting", () => page.paste(lines.join("\n")));
  assert.deepEqual(await page.texts(".counts li"), ["1 new sentence", "3 lines refused"]);
  await promptly("adding", () => page.click("dialog .primary"));
  await promptly("labelling", () => page.press("Shift+ArrowRight", "Shift+ArrowRight", "3"));
  await promptly("reloading", () => page.load());
  assert.equal((await page.texts(".word")).length, 2000);
  assert.equal((await page.texts(".words .name")).length, 500);
});
