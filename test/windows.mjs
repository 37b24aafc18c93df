#!/usr/bin/env node
// Resizes the page to windows from 640 by 360 up, and looks at what can be in sight together.
import assert from "node:assert/strict";
import { withTab } from "./support/chromium.mjs";

// These are closest round the places where the layout changes.
const widths = [640, 667, 700, 768, 844, 895, 896, 1024, 1920];
const heights = [360, 390, 480, 575, 576, 640, 700, 800, 850, 879, 880, 894, 900, 1024];

const game = ["#game", ".zoomable-buttons", "aside .row button"];

// Scrolls the highest of the parts to the top of the window, and measures them.
async function measure(tab, parts, device) {
  await tab.resize(device);
  return tab.run((selectors) => {
    const elements = selectors.map((selector) => document.querySelector(selector));
    const boxes = () => elements.map((element) => element.getBoundingClientRect());
    const top = () => Math.min(...boxes().map((box) => box.top));
    scrollBy(0, top());
    const isOnTop = (box, i) =>
      elements[i].contains(document.elementFromPoint(box.x + box.width / 2, box.y + box.height / 2));
    const { scrollWidth, clientWidth } = document.documentElement;
    return {
      side: boxes()[0].width,
      span: Math.max(...boxes().map((box) => box.bottom)) - top(),
      isClear: scrollWidth <= clientWidth && boxes().every(isOnTop),
    };
  }, parts);
}

await withTab(process.env.SITE, async (tab) => {
  const faults = [];

  async function tryWindows(place, parts, mobile) {
    await tab.see(parts[0]);
    for (const width of widths) {
      const tall = await measure(tab, parts, { width, height: 2000, mobile });
      for (const height of heights) {
        const { side, span, isClear } = await measure(tab, parts, { width, height, mobile });
        const report = (fault) => faults.push(`${place} ${fault} at ${width} by ${height}`);
        if (span > height || !isClear) report("doesn't fit");
        if (side < 300) report("is too small");

        // It only shrinks where it has to. A scroll bar may take a few pixels.
        if (width < 896 && tall.span <= height && side < tall.side - 16) report("has shrunk");
      }
    }
  }

  await tab.visit("/");
  await tab.click("Fish", "Keep");
  await tab.see(".toast");
  const link = await tab.run(() => `/?maze=${JSON.parse(localStorage.design)}`);

  // A touch screen has larger buttons and text.
  for (const mobile of [false, true]) {
    await tab.send("Emulation.setTouchEmulationEnabled", { enabled: mobile });
    await tab.visit(link);
    await tryWindows("a link", game, mobile);
    await tab.visit("/");
    await tab.click("Draw");
    await tryWindows("the board", ["#board"], mobile);
    await tab.click("Solve");
    await tryWindows("Solve", game, mobile);
    await tab.click("Shelf", "Solve Maze 1");
    await tryWindows("a kept maze", game, mobile);
  }

  assert.deepEqual(faults, []);
});
