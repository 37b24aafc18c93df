#!/usr/bin/env node
// The first half of a double click can bring Draw under the pointer. The second mustn't reach it.
import assert from "node:assert/strict";
import { setTimeout as sleep } from "node:timers/promises";
import { withTab } from "./support/chromium.mjs";

const desktop = { width: 1280, height: 900, deviceScaleFactor: 1, mobile: false };
const phone = { width: 390, height: 844, deviceScaleFactor: 1, mobile: true };

async function click(tab, spot, clickCount = 1) {
  for (const type of ["mousePressed", "mouseReleased"]) {
    await tab.send("Input.dispatchMouseEvent", { type, button: "left", clickCount, ...spot });
  }
}

async function tap(tab, spot) {
  await tab.send("Input.dispatchTouchEvent", { type: "touchStart", touchPoints: [spot] });
  await tab.send("Input.dispatchTouchEvent", { type: "touchEnd", touchPoints: [] });
}

// A hand moves a little between the two, and a finger more than a mouse.
async function pressTwice(tab, press, { x, y }, pauseMs = 100) {
  await press(tab, { x, y });
  await sleep(pauseMs);
  await press(tab, { x: x + (press === tap ? 15 : 2), y }, 2);
}

const middleOf = (tab, selector) => tab.run((wanted) => {
  const { x, y, width, height } = document.querySelector(wanted).getBoundingClientRect();
  return { x: x + width / 2, y: y + height / 2 };
}, selector);

const paintedCount = (tab) =>
  tab.run(() => document.querySelector("#board .paint").getAttribute("d").split("M").length - 1);

await withTab(process.env.SITE, async (tab) => {
  await tab.send("Emulation.setDeviceMetricsOverride", desktop);
  await tab.visit("/");
  for (const label of ["Cat", "Keep", "Fish", "Keep", "Rocket"]) await tab.click(label);
  const rocket = await paintedCount(tab);
  await tab.click("Shelf");
  await pressTwice(tab, click, await middleOf(tab, "[aria-label='Open Maze 2']"));
  assert.equal(await paintedCount(tab), 108);
  await tab.click("Keep");
  await tab.see(".toast[data-kind=warning]");
  const said = await tab.run(() => document.querySelector(".toasts").textContent);
  assert.match(said, /already on the shelf, as Maze 2/);
  await tab.click("Undo");
  assert.equal(await paintedCount(tab), rocket);

  await tab.send("Emulation.setDeviceMetricsOverride", phone);
  await tab.send("Emulation.setTouchEmulationEnabled", { enabled: true });
  await tab.click("Shelf");
  const open = await middleOf(tab, "[aria-label='Open Maze 1']");
  await pressTwice(tab, tap, open);
  assert.equal(await paintedCount(tab), 132);

  // The square that's now where Open was is blank.
  await sleep(1000);
  await tap(tab, open);
  await tab.run(() => new Promise(requestAnimationFrame));
  assert.equal(await paintedCount(tab), 133);
});
