#!/usr/bin/env node
// Prints the built page to a PDF, and looks at what's on each sheet.
import assert from "node:assert/strict";
import { inflateSync } from "node:zlib";
import { withTab } from "./support/chromium.mjs";

// In inches. Both mazes would fit on the long one, so only the page break keeps them apart there.
const papers = { a4: [8.27, 11.69], letter: [8.5, 11], a5: [5.83, 8.27], long: [8.5, 30] };

// The colors of the route and of the two arrows, from site/style.css.
const colors = { route: "ff9a57", entrance: "157f55", exit: "2f62d8" };
const maze = ["entrance", "exit"];
const answer = ["route", "entrance", "exit"];

// The drawing commands of each page.
function pagesOf(pdf) {
  const text = pdf.toString("latin1");
  return [...text.matchAll(/\/Type \/Page\b.*?\/Contents (\d+) 0 R/gs)].map(([, id]) => {
    const start = text.indexOf("stream\n", text.indexOf(`\n${id} 0 obj`)) + "stream\n".length;
    return inflateSync(pdf.subarray(start, text.indexOf("endstream", start))).toString("latin1");
  });
}

function thingsOn(page) {
  const hex = (share) => Math.round(share * 255).toString(16).padStart(2, "0");
  const used = [...page.matchAll(/([\d.]+) ([\d.]+) ([\d.]+) rg/gi)]
    .map((color) => color.slice(1).map(hex).join(""));
  return Object.keys(colors).filter((thing) => used.includes(colors[thing]));
}

async function expectSheets(tab, expected, when) {
  for (const [paper, [paperWidth, paperHeight]] of Object.entries(papers)) {
    const { data } = await tab.send("Page.printToPDF", { paperWidth, paperHeight });
    const sheets = pagesOf(Buffer.from(data, "base64")).map(thingsOn);
    assert.deepEqual({ when, paper, sheets }, { when, paper, sheets: expected });
  }
}

await withTab(process.env.SITE, async (tab) => {
  await tab.visit("/");
  await tab.see("#preview");
  await expectSheets(tab, [maze, answer], "the answer is in the preview");

  for (const label of ["Fine", "Solve", "Hint"]) await tab.click(label);
  await expectSheets(tab, [maze, answer], "a fine maze is partly solved");

  for (const label of ["Print", "Heading"]) await tab.click(label);
  await tab.send("Input.insertText", { text: "W".repeat(60) });
  await tab.see("input[maxlength='60']:not(:placeholder-shown)");
  await expectSheets(tab, [maze, answer], "the heading is as long as it can be");

  await tab.click("Help");
  await tab.see("dialog[open]");
  await expectSheets(tab, [maze, answer], "the help is open");
  await tab.click("Got it");

  await tab.click("Just the maze");
  await expectSheets(tab, [maze], "just the maze is chosen");
  await tab.click("Just the answer");
  await expectSheets(tab, [answer], "just the answer is chosen");
});
