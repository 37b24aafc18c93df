#!/usr/bin/env node
// Prints the built page to a PDF, and looks at what's on each page.
import assert from "node:assert/strict";
import { isDeepStrictEqual } from "node:util";
import { withTab } from "./support/chromium.mjs";
import { papers, print } from "./support/pdf.mjs";
import {
  answerPage, answersPage, bookletButtonText, contentsOf, mazePage, spacerPage, typeHeading,
  usualHeading, widestHeading,
} from "./support/printing.mjs";

const mazeAndAnswer = (heading) => [mazePage(heading), answerPage(heading)];

async function expectPages(tab, expected, when, sizes = papers) {
  for (const [paper, size] of Object.entries(sizes)) {
    const pages = (await print(tab, size)).map(contentsOf);
    assert.deepEqual({ when, paper, pages }, { when, paper, pages: expected });
  }
}

// Ticks the box for one printing. The pages must be drawn just as they are without it, and so have
// no label from the preview. `spacerAt` is where there's one more, with no maze or answer on it.
async function expectBothSides(tab, { button, pageCount, spacerAt }) {
  for (const paper of ["a4", "letter"]) {
    const oneSided = await print(tab, papers[paper]);
    await tab.click("Both sides of the paper");
    const said = await bookletButtonText(tab);
    const pages = await print(tab, papers[paper]);
    await tab.click("Both sides of the paper");
    assert.deepEqual([paper, said, pages.length], [paper, button, pageCount]);
    if (spacerAt !== undefined) {
      assert.deepEqual(pages.splice(spacerAt, 1).map(contentsOf), [spacerPage]);
    }

    // A PDF's coordinates count from the top of the first page, so the spacer shifts those after it.
    const drawn = (page, i) => i >= spacerAt ? contentsOf(page) : page.commands;
    const areSame = isDeepStrictEqual(pages.map(drawn), oneSided.map(drawn));
    assert.ok(areSame, `${button}: the box changed a page on ${paper}`);
  }
}

await withTab(process.env.SITE, async (tab) => {
  await tab.visit("/");
  await tab.see("#preview");
  await expectPages(tab, mazeAndAnswer(usualHeading), "the answer is in the preview");

  await tab.click("Fine", "Solve", "Hint");
  await expectPages(tab, mazeAndAnswer(usualHeading), "a fine maze is partly solved");

  await tab.click("Print");
  await typeHeading(tab, widestHeading);
  await expectPages(tab, mazeAndAnswer(widestHeading), "the heading is as long as it can be");

  await tab.click("Help");
  await tab.see("dialog[open]");
  await expectPages(tab, mazeAndAnswer(widestHeading), "the help is open");
  await tab.click("Got it");

  await tab.click("Just the maze");
  await expectPages(tab, [mazePage(widestHeading)], "just the maze is chosen");
  await tab.click("Just the answer");
  await expectPages(tab, [answerPage(widestHeading)], "just the answer is chosen");
});

await withTab(process.env.SITE, async (tab) => {
  await tab.visit("/");
  for (const picture of ["Cat", "Fish", "Rocket", "Dinosaur", "Umbrella", "Night sky"]) {
    await tab.click(picture, "Keep");
  }

  await tab.click("Shelf");
  await tab.see("#maze-6");
  await tab.click("Tick all");
  await expectBothSides(tab, { button: "Print four sheets", pageCount: 8 });
  await tab.click("Maze 5", "Maze 6");
  await expectBothSides(tab, { button: "Print three sheets", pageCount: 5 });

  await tab.click("Tick all", "Tick all", "Remove Maze 2");
  await tab.see("dialog[open]");
  await tab.run(() => document.querySelector("dialog .danger").click());
  await tab.see("#shelf:not(:has(#maze-2))");
  await expectPages(tab, mazeAndAnswer(usualHeading), "nothing is ticked");

  await typeHeading(tab, widestHeading, 4);
  await tab.click("Tick all");
  const keptMaze = (number) => mazePage(number === 4 ? widestHeading : usualHeading, number);
  const mazes = [1, 3, 4, 5, 6].map(keptMaze);
  const answers = [[1, 3, 4, 5], [6]].map(answersPage);
  await expectPages(tab, [...mazes, ...answers], "five are ticked");
  await expectBothSides(tab, { button: "Print four sheets", pageCount: 8, spacerAt: 5 });
  await tab.click("Just the mazes");
  await expectPages(tab, mazes, "just the mazes are chosen");
  await expectBothSides(tab, { button: "Print three sheets", pageCount: 5 });
  await tab.click("Just the answers");
  await expectPages(tab, answers, "just the answers are chosen");
  await expectBothSides(tab, { button: "Print one sheet", pageCount: 2 });
  await tab.click("Mazes and answers", "Tick all", "Maze 4");
  await expectPages(tab, [keptMaze(4), answersPage([4])], "one is ticked");
  await expectBothSides(tab, { button: "Print two sheets", pageCount: 3, spacerAt: 1 });

  await tab.click("Solve Maze 1", "Hint");
  await expectPages(tab, [keptMaze(1)], "a kept maze is partly solved");
  await tab.click("Back to the shelf", "Both sides", "Solve Maze 4");
  await expectPages(tab, [keptMaze(4)], "one with a long heading is solved with the box on");
});

// The largest booklet that there can be.
await withTab(process.env.SITE, async (tab) => {
  await tab.visit("/");
  await tab.click("Fine");

  // Two shuffles can come out the same, so this goes on until the shelf is full.
  const isFull = () => document.querySelector(".toasts").textContent.includes("shelf is full");
  for (let tries = 0; !await tab.run(isFull); tries++) {
    assert.ok(tries < 50, "the shelf never filled");
    await tab.click("Shuffle", "Keep");
  }

  await tab.visit("/");
  await tab.click("Shelf", "Tick all");
  const numbers = Array.from({ length: 40 }, (_, i) => i + 1);
  const pages = [
    ...numbers.map((number) => mazePage(usualHeading, number)),
    ...Array.from({ length: 10 }, (_, i) => answersPage(numbers.slice(4 * i, 4 * i + 4))),
  ];
  await expectPages(tab, pages, "forty fine mazes are ticked", { letter: papers.letter });
  await expectBothSides(tab, { button: "Print 25 sheets", pageCount: 50 });
});
