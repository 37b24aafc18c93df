#!/usr/bin/env node
// Prints the built page to a PDF, and looks at what's on each sheet.
import assert from "node:assert/strict";
import { isDeepStrictEqual } from "node:util";
import { withTab } from "./support/chromium.mjs";
import { papers, print } from "./support/pdf.mjs";

const maze = ["entrance", "exit"];
const answer = ["route", "entrance", "exit"];
const answers = (count) => Array(count).fill(answer).flat();

async function expectSheets(tab, expected, when, sizes = papers) {
  for (const [paper, size] of Object.entries(sizes)) {
    const sheets = (await print(tab, size)).map((page) => page.things);
    assert.deepEqual({ when, paper, sheets }, { when, paper, sheets: expected });
  }
}

// Ticks the box for one printing. The pages must be drawn just as they are without it, and so have
// no label from the preview. `spacerAt` is where there's one more, with no maze or answer on it.
async function expectBothSides(tab, { button, pageCount, spacerAt }) {
  for (const paper of ["a4", "letter"]) {
    const oneSided = await print(tab, papers[paper]);
    await tab.click("Both sides of the paper");
    const said = await tab.run(() => document.querySelector("#booklet button").textContent);
    const pages = await print(tab, papers[paper]);
    await tab.click("Both sides of the paper");
    assert.deepEqual([paper, said, pages.length], [paper, button, pageCount]);
    if (spacerAt !== undefined) assert.deepEqual(pages.splice(spacerAt, 1)[0].things, []);

    // A PDF's coordinates count from the top of the first page, so the spacer shifts those after it.
    const drawn = (page, i) => i >= spacerAt ? [page.things, page.letters] : page.commands;
    const areSame = isDeepStrictEqual(pages.map(drawn), oneSided.map(drawn));
    assert.ok(areSame, `${button}: the box changed a page on ${paper}`);
  }
}

await withTab(process.env.SITE, async (tab) => {
  await tab.visit("/");
  await tab.see("#preview");
  await expectSheets(tab, [maze, answer], "the answer is in the preview");

  await tab.click("Fine", "Solve", "Hint");
  await expectSheets(tab, [maze, answer], "a fine maze is partly solved");

  await tab.click("Print", "Heading");
  await tab.send("Input.insertText", { text: "W".repeat(60) });
  await tab.see("input[maxlength='60']:not(:placeholder-shown)");
  await expectSheets(tab, [maze, answer], "the heading is as long as it can be");

  await tab.click("Help");
  await tab.see("dialog[open]");
  await expectSheets(tab, [maze, answer], "the help is open");
  await tab.click("Got it");

  await tab.click("Just the maze");
  await expectSheets(tab, [maze], "just the maze is chosen");
  await tab.click("Just the answer");
  await expectSheets(tab, [answer], "just the answer is chosen");
});

await withTab(process.env.SITE, async (tab) => {
  await tab.visit("/");
  for (const picture of ["Cat", "Fish", "Rocket", "Dinosaur", "Umbrella", "Night sky"]) {
    await tab.click(picture, "Keep");
  }

  await tab.click("Shelf");
  await tab.see("#maze-6");
  await tab.click("Tick all");
  await expectBothSides(tab, { button: "Print four sheets", pageCount: 8 });
  await tab.click("Maze 5", "Maze 6");
  await expectBothSides(tab, { button: "Print three sheets", pageCount: 5 });

  await tab.click("Tick all", "Tick all", "Remove Maze 2");
  await tab.see("dialog[open]");
  await tab.run(() => document.querySelector("dialog .danger").click());
  await tab.see("#shelf:not(:has(#maze-2))");
  await expectSheets(tab, [maze, answer], "nothing is ticked");

  await tab.run(() => document.querySelector("#maze-4 input[maxlength]").focus());
  await tab.send("Input.insertText", { text: "W".repeat(60) });
  await tab.click("Tick all");
  const fiveMazes = Array(5).fill(maze);
  await expectSheets(tab, [...fiveMazes, answers(4), answers(1)], "five are ticked");
  await expectBothSides(tab, { button: "Print four sheets", pageCount: 8, spacerAt: 5 });
  await tab.click("Just the mazes");
  await expectSheets(tab, fiveMazes, "just the mazes are chosen");
  await expectBothSides(tab, { button: "Print three sheets", pageCount: 5 });
  await tab.click("Just the answers");
  await expectSheets(tab, [answers(4), answers(1)], "just the answers are chosen");
  await expectBothSides(tab, { button: "Print one sheet", pageCount: 2 });
  await tab.click("Mazes and answers", "Tick all", "Maze 4");
  await expectSheets(tab, [maze, answers(1)], "one is ticked");
  await expectBothSides(tab, { button: "Print two sheets", pageCount: 3, spacerAt: 1 });

  await tab.click("Solve Maze 1", "Hint");
  await expectSheets(tab, [maze], "a kept maze is partly solved");
  await tab.click("Back to the shelf", "Both sides", "Solve Maze 4");
  await expectSheets(tab, [maze], "a kept maze with a long heading is solved with the box on");
});

// The largest booklet that there can be.
await withTab(process.env.SITE, async (tab) => {
  await tab.visit("/");
  await tab.click("Fine");

  // Two shuffles can come out the same, so this goes on until the shelf is full.
  const isFull = () => document.querySelector(".toasts").textContent.includes("shelf is full");
  for (let tries = 0; !await tab.run(isFull); tries++) {
    assert.ok(tries < 50, "the shelf never filled");
    await tab.click("Shuffle", "Keep");
  }

  await tab.visit("/");
  await tab.click("Shelf", "Tick all");
  const sheets = [...Array(40).fill(maze), ...Array(10).fill(answers(4))];
  await expectSheets(tab, sheets, "forty fine mazes are ticked", { letter: papers.letter });
  await expectBothSides(tab, { button: "Print 25 sheets", pageCount: 50 });
});
