#!/usr/bin/env node
// Has two real tabs press Keep at the same moment, and then closes the browser and opens it again.
import assert from "node:assert/strict";
import { setTimeout as sleep } from "node:timers/promises";
import { withTab } from "./support/chromium.mjs";

const rounds = [["Cat", "Fish"], ["Rocket", "Dinosaur"], ["Umbrella", "Night sky"]];

// Chooses a picture and keeps it in one go, so this tab can't hear the other change the board.
// Returns the number that the page gave, and the walls that the preview had.
async function keepAt({ moment, picture }) {
  const press = (label) => [...document.querySelectorAll("button")]
    .find((button) => (button.ariaLabel ?? button.textContent) === label).click();
  press(picture);
  await null;
  const walls = document.querySelector("#preview .walls").getAttribute("d");
  while (Date.now() < moment);
  press("Keep");
  while (!document.querySelector(".toast")) await new Promise((resolve) => setTimeout(resolve, 20));
  const said = document.querySelector(".toast").textContent;
  document.querySelector(".toast button").click();
  return { number: Number(said.match(/^Kept on the shelf as Maze (\d+)/)?.[1]), walls };
}

async function readShelf(tab) {
  await tab.click("Shelf", "Tick all");
  return tab.run(() => [...document.querySelectorAll("#printout .question")].map((side) => ({
    number: Number(side.querySelector(".mark").textContent.replace("Maze ", "")),
    walls: side.querySelector(".walls").getAttribute("d"),
  })));
}

const kept = [];

await withTab(process.env.SITE, async (first) => {
  const second = await first.openAnother();
  for (const tab of [first, second]) {
    await tab.visit("/");
    await tab.see("#preview");
  }

  for (const [one, other] of rounds) {
    const moment = Date.now() + 2000;
    kept.push(...await Promise.all([
      first.run(keepAt, { moment, picture: one }),
      second.run(keepAt, { moment, picture: other }),
    ]));
  }

  kept.sort((a, b) => a.number - b.number);
  assert.deepEqual(kept.map((maze) => maze.number), kept.map((_, i) => i + 1));
  for (const tab of [first, second]) assert.deepEqual(await readShelf(tab), kept);

  // This gives the board a picture of her own, and then replaces it.
  await first.click("Draw", "Clear");
  await first.run(() => document.querySelector("#board")
    .dispatchEvent(new KeyboardEvent("keydown", { key: " ", bubbles: true })));
  await first.click("Rocket");
  await second.see("#earlier li");
  await sleep(500);
}, async (tab) => {
  await tab.visit("/");
  await tab.click("Shelf");
  await tab.see(`#maze-${kept.length}`);
  await tab.see("#earlier li");
  assert.deepEqual(await readShelf(tab), kept);
});
