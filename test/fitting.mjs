#!/usr/bin/env node
// Prints at the scales and margins that the printer's dialog offers. A page that ran over would
// move every later one to the wrong side of the paper.
import assert from "node:assert/strict";
import { withTab } from "./support/chromium.mjs";
import { papers, print } from "./support/pdf.mjs";
import {
  answerPage, answersPage, bookletButtonText, contentsOf, mazePage, spacerPage, typeHeading,
  usualHeading, widestHeading,
} from "./support/printing.mjs";

const welcome = "WELCOME HOME GRANDMA AND GRANDPA, FROM EMMA AND WILLIAM";

async function expectPages(tab, paper, settings, expected) {
  const printed = await print(tab, papers[paper], settings);
  const pages = printed.map(contentsOf);
  assert.deepEqual({ paper, settings, pages }, { paper, settings, pages: expected });

  // A page mustn't fit by squeezing its maze away. The smallest is a booklet's answer at 50%.
  const squeezed = printed.filter(({ things, mazeWidth }) => things.length > 0 && mazeWidth < 45);
  assert.deepEqual({ paper, settings, squeezed }, { paper, settings, squeezed: [] });
}

await withTab(process.env.SITE, async (tab) => {
  await tab.visit("/");
  await tab.click("Cat", "Keep", "Fish", "Keep", "Print");
  for (const paper of ["letter", "a4"]) {
    const [maze, answer] = await print(tab, papers[paper]);
    assert.deepEqual([maze, answer].map(({ mazeWidth }) => Math.round(mazeWidth)), [186, 186]);
  }

  await typeHeading(tab, welcome);
  await expectPages(tab, "letter", { scale: 1.05 }, [mazePage(welcome), answerPage(welcome)]);

  await tab.click("Shelf", "Maze 1", "Maze 2", "Both sides");
  assert.equal(await bookletButtonText(tab), "Print two sheets");
  const scales = [0.5, 1, 1.05, 1.25, 2].map((scale) => ({ scale }));
  for (const heading of [welcome, widestHeading]) {
    await typeHeading(tab, heading, 1);
    const pages = [mazePage(heading, 1), mazePage(usualHeading, 2), answersPage([1, 2])];
    for (const paper of ["letter", "a4"]) {
      for (const settings of [...scales, { margin: "0.75in" }, { margin: "1in" }]) {
        await expectPages(tab, paper, settings, pages);
      }
    }
  }
});

// The ends of both ranges, and then a spread of what's between. The sides can have narrower margins
// than the top and the bottom, which makes a page wide and short.
const extremes = [0.5, 1, 2].flatMap((scale) =>
  ["0", "1in", "1in 0", "0 1in"].map((margin) => ({ scale, margin })));
const spread = (i, step) => i * step % 101 / 100;
const between = Array.from({ length: 16 }, (_, i) => ({
  scale: 0.55 + 1.4 * spread(i, 19),
  margin: [23, 37, 53, 71].map((step) => `${spread(i + 1, step)}in`).join(" "),
}));

// Every kind of page has all that belongs on it, and the next page starts on the next side.
await withTab(process.env.SITE, async (tab) => {
  async function expectAtEverySetting(pages) {
    for (const paper of ["letter", "a4", "a5"]) {
      for (const settings of extremes) await expectPages(tab, paper, settings, pages);
    }

    for (const [i, settings] of between.entries()) {
      await expectPages(tab, ["letter", "a4"][i % 2], settings, pages);
    }
  }

  await tab.visit("/");
  await tab.click("Cat", "Keep", "Fish", "Keep", "Rocket", "Keep", "Print");
  await typeHeading(tab, widestHeading);
  await expectAtEverySetting([mazePage(widestHeading), answerPage(widestHeading)]);

  await tab.click("Shelf");
  await typeHeading(tab, widestHeading, 1);
  await typeHeading(tab, welcome, 3);
  await tab.click("Tick all", "Both sides");
  const mazes = [widestHeading, usualHeading, welcome].map((text, i) => mazePage(text, i + 1));
  await expectAtEverySetting([...mazes, spacerPage, answersPage([1, 2, 3])]);

  // The last page is the only one here, so it's also the one that could leave an empty side.
  await tab.click("Solve Maze 1");
  await expectAtEverySetting([mazes[0]]);
});
