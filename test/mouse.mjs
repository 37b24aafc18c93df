#!/usr/bin/env node
// A menu that opens during a drag takes the button's release, so the page never hears it. The next
// thing that it hears is a move with no button down. Each drag has to end just as a release would
// have ended it.
import assert from "node:assert/strict";
import { withTab } from "./support/chromium.mjs";

const press = { type: "mousePressed", button: "left", buttons: 1, clickCount: 1 };
const drag = { type: "mouseMoved", button: "left", buttons: 1 };
const release = { type: "mouseReleased", button: "left", buttons: 0, clickCount: 1 };
const hover = { type: "mouseMoved", buttons: 0 };

// Acts at the middle of a cell of an SVG.
async function mouse(tab, action, svg, cell) {
  const place = await tab.run(([selector, [x, y]]) => {
    const onScreen = document.querySelector(selector).getScreenCTM();
    const point = new DOMPoint(x + 0.5, y + 0.5).matrixTransform(onScreen);
    return { x: point.x, y: point.y };
  }, [svg, cell]);
  await tab.send("Input.dispatchMouseEvent", { ...action, ...place });
}

// What the board and the mazes show, once any move that's still on its way has been drawn.
const look = (tab) => tab.run(async () => {
  for (let i = 0; i < 2; i++) await new Promise(requestAnimationFrame);
  const drawings = [...document.querySelectorAll("#board, #game, #preview")];
  return drawings.map((svg) => svg.outerHTML).join();
});

// All that can be dragged, on the cat's screens. The mouse is pressed at the first cell, loses its
// release at the second, and goes on to the third.
const drags = {
  paint: { screen: "Draw", svg: "#board", cells: [[12, 2], [13, 2], [17, 2]] },
  dab: { screen: "Draw", svg: "#board", cells: [[12, 2], [12, 2], [17, 2]] },
  door: { screen: "Draw", svg: "#board", cells: [[0, 4], [0, 6], [0, 9]] },
  pencil: { screen: "Solve", svg: "#game", cells: [[0, 8], [2, 8], [4, 8]] },
};

await withTab(process.env.SITE, async (tab) => {
  const window = { width: 1400, height: 900, deviceScaleFactor: 1, mobile: false };
  await tab.send("Emulation.setDeviceMetricsOverride", window);
  await tab.visit("/");

  async function outcome({ screen, svg, cells: [start, end, beyond] }, isReleased) {
    for (const label of ["Draw", "Cat", screen]) await tab.click(label);
    await tab.see(svg);
    const before = await look(tab);
    await mouse(tab, press, svg, start);
    if (`${end}` !== `${start}`) await mouse(tab, drag, svg, end);
    if (isReleased) await mouse(tab, release, svg, end);
    await mouse(tab, hover, svg, beyond);
    const after = await look(tab);
    assert.ok(after !== before, "the drag did nothing");
    if (screen === "Solve") await tab.click("Start over");
    return after;
  }

  const runaways = [];
  for (const [name, steps] of Object.entries(drags)) {
    if (await outcome(steps, true) !== await outcome(steps, false)) runaways.push(name);
  }

  assert.deepEqual(runaways, []);
});
