#!/usr/bin/env node
// A menu that opens during a drag takes the button's release, so the page never hears it. The next
// thing that it hears is a move with no button down.
import assert from "node:assert/strict";
import { withTab } from "./support/chromium.mjs";

// Each sends the mouse to the middle of a cell of an SVG.
const press = { type: "mousePressed", button: "left", buttons: 1, clickCount: 1 };
const drag = { type: "mouseMoved", button: "left", buttons: 1 };
const hover = { type: "mouseMoved", buttons: 0 };

async function mouse(tab, action, svg, cell) {
  const place = await tab.run(([selector, [x, y]]) => {
    const onScreen = document.querySelector(selector).getScreenCTM();
    const point = new DOMPoint(x + 0.5, y + 0.5).matrixTransform(onScreen);
    return { x: point.x, y: point.y };
  }, [svg, cell]);
  await tab.send("Input.dispatchMouseEvent", { ...action, ...place });
}

// It waits for any move that's still on its way to be drawn.
const outline = (tab, path) => tab.run(async (selector) => {
  for (let i = 0; i < 2; i++) await new Promise(requestAnimationFrame);
  return document.querySelector(selector).getAttribute("d");
}, path);

await withTab(process.env.SITE, async (tab) => {
  const window = { width: 1400, height: 900, deviceScaleFactor: 1, mobile: false };
  await tab.send("Emulation.setDeviceMetricsOverride", window);
  await tab.visit("/");
  await tab.click("Clear");
  await tab.see(".blank");
  await mouse(tab, press, "#board", [3, 5]);
  await mouse(tab, drag, "#board", [4, 5]);
  await mouse(tab, hover, "#board", [8, 5]);
  assert.equal(await outline(tab, "#board .paint"), "M3 5h1v1h-1zM4 5h1v1h-1z");
});
