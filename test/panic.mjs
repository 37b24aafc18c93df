#!/usr/bin/env node
// Builds a copy of the page whose generator panics on any fine maze, and checks that she can still
// get out of such a design. A page test can't, since a panic ends it.
import assert from "node:assert/strict";
import { execFileSync } from "node:child_process";
import { cp, mkdtemp, readFile, rm, writeFile } from "node:fs/promises";
import { tmpdir } from "node:os";
import { join } from "node:path";
import { withTab } from "./support/chromium.mjs";

const sources =
  ["package.stet", "saved", "site/index.html", "site/style.css", "site/public", "site/src"];

async function buildFaultySite(folder) {
  for (const source of sources) await cp(source, join(folder, source), { recursive: true });
  const file = join(folder, "site/src/rules/puzzle.stet");
  const sound = await readFile(file, "utf8");
  const line = "  var rng = random.new(design.seed)\n";
  assert.ok(sound.includes(line), "the panic needs another place to go");
  const fault = '  if design.detail == :fine { panic("planted") }\n';
  await writeFile(file, sound.replace(line, fault + line));
  execFileSync("stet", ["build", "--dev"], { cwd: folder, stdio: "inherit" });
  return join(folder, "site/tmp/site");
}

const boardAlone = "main:not(:has(#preview, .blank)) #board";
const folder = await mkdtemp(join(tmpdir(), "maze-"));
try {
  await withTab(await buildFaultySite(folder), async (tab) => {
    await tab.visit("/");
    await tab.click("Fine");
    await tab.see(boardAlone);
    await tab.see("body:not(:has(#printout))");
    await tab.click("Undo");
    await tab.see("#preview");

    // The design is saved, so the page now panics as it opens.
    await tab.click("Fine");
    await tab.visit("/");
    await tab.see(boardAlone);
    await tab.click("Clear");
    await tab.see(".blank");
    await tab.click("Roomy", "Fish");
    await tab.see("#preview");
  });
} finally {
  await rm(folder, { recursive: true, force: true, maxRetries: 10 });
}
