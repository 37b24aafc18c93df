#!/usr/bin/env node
// A menu that opens during a drag takes the button's release, so the page never hears it. The next
// thing that it hears is a move with no button down. Each drag has to end just as a release would
// have ended it.
import assert from "node:assert/strict";
import { withTab } from "./support/chromium.mjs";
import { drag, hover, middleOfCell, press, release } from "./support/pointing.mjs";

// What the board and the mazes show.
async function look(tab) {
  await tab.untilDrawn();
  return tab.run(() =>
    [...document.querySelectorAll("#board, #game, #preview")].map((svg) => svg.outerHTML).join());
}

// All that can be dragged, on the cat's screens. The mouse is pressed at the first cell, loses its
// release at the second, and goes on to the third.
const drags = {
  paint: { screen: "Draw", svg: "#board", cells: [[12, 2], [13, 2], [17, 2]] },
  dab: { screen: "Draw", svg: "#board", cells: [[12, 2], [12, 2], [17, 2]] },
  door: { screen: "Draw", svg: "#board", cells: [[0, 4], [0, 6], [0, 9]] },
  pencil: { screen: "Solve", svg: "#game", cells: [[0, 8], [2, 8], [4, 8]] },
};

await withTab(process.env.SITE, async (tab) => {
  await tab.resize({ width: 1400, height: 900 });
  await tab.visit("/");

  async function outcome({ screen, svg, cells: [start, end, beyond] }, isReleased) {
    const at = (cell) => middleOfCell(tab, svg, cell);
    await tab.click("Draw", "Cat", screen);
    await tab.see(svg);
    const before = await look(tab);
    await press(tab, await at(start));
    if (`${end}` !== `${start}`) await drag(tab, await at(end));
    if (isReleased) await release(tab, await at(end));
    await hover(tab, await at(beyond));
    const after = await look(tab);
    assert.ok(after !== before, "the drag did nothing");
    if (screen === "Solve") await tab.click("Start over");
    return after;
  }

  const runaways = [];
  for (const [name, steps] of Object.entries(drags)) {
    if (await outcome(steps, true) !== await outcome(steps, false)) runaways.push(name);
  }

  assert.deepEqual(runaways, []);
});
