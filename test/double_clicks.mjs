#!/usr/bin/env node
// The first half of a double click can bring Draw under the pointer. The second mustn't reach it.
import assert from "node:assert/strict";
import { setTimeout as sleep } from "node:timers/promises";
import { withTab } from "./support/chromium.mjs";
import { click, middleOf, middleOfCell, tap } from "./support/pointing.mjs";

const desktop = { width: 1280, height: 900 };
const phone = { width: 390, height: 844, mobile: true };

// A hand moves a little between the two, and a finger more than a mouse.
async function pressTwice(tab, press, { x, y }, pauseMs = 100) {
  await press(tab, { x, y });
  await sleep(pauseMs);
  await press(tab, { x: x + (press === tap ? 15 : 2), y }, 2);
}

const paintedCount = (tab) =>
  tab.run(() => document.querySelector("#board .paint").getAttribute("d").split("M").length - 1);

await withTab(process.env.SITE, async (tab) => {
  await tab.resize(desktop);
  await tab.visit("/");
  await tab.click("Cat", "Keep", "Fish", "Keep", "Rocket");
  const rocket = await paintedCount(tab);
  await tab.click("Shelf");
  await pressTwice(tab, click, await middleOf(tab, "[aria-label='Open Maze 2']"));
  assert.equal(await paintedCount(tab), 108);
  await tab.click("Keep");
  await tab.see(".toast[data-kind=warning]");
  const said = await tab.run(() => document.querySelector(".toasts").textContent);
  assert.match(said, /already on the shelf, as Maze 2/);
  await tab.click("Undo");
  assert.equal(await paintedCount(tab), rocket);

  await tab.resize(phone);
  await tab.send("Emulation.setTouchEmulationEnabled", { enabled: true });
  await tab.click("Shelf");
  const open = await middleOf(tab, "[aria-label='Open Maze 1']");
  await pressTwice(tab, tap, open);
  assert.equal(await paintedCount(tab), 132);

  // The square that's now where Open was is blank.
  await sleep(1000);
  await tap(tab, open);
  await tab.untilDrawn();
  assert.equal(await paintedCount(tab), 133);
});

// Each way of coming to Draw, or of uncovering it: the steps before, and then what's pressed.
const ways = {
  "Open": [["Shelf"], "[aria-label='Open Maze 1']"],
  "an earlier picture": [["Shelf"], "[aria-label='Open earlier picture 1']"],
  "Paint a picture": [["Clear", "Solve"], ".empty button"],
  "Make your own": [[], ".masthead a", "/?maze=cut-short"],
  "Make your own, at index.html": [[], ".masthead a", "/index.html?maze=cut-short"],
  "Got it": [["Help"], "dialog footer button"],
  "outside the help": [["Help"]],
  "a toast's Dismiss": [["Clear", "Keep"], ".toast button"],
  "the Draw tab": [["Solve"], "[role=tab]"],
};

// What else on Draw could come under the pointer, besides the board.
const controls = [
  ".panel header .ghost:last-child",
  ".tool-erase",
  "[aria-label=Cat]",
  ".segmented button:last-child",
  "[data-tip-keys=S]",
  ".panel .primary",
  "input[type=range]",
  "[aria-label=Help]",
];

// All that a press could have changed.
async function look(tab) {
  await tab.untilDrawn();
  return tab.run(() => {
    const all = (selector, read) => [...document.querySelectorAll(selector)].map(read);
    return JSON.stringify([
      all("#board path, #preview path", (path) => path.getAttribute("d")),
      all("button", (button) => [button.textContent, button.ariaPressed, button.disabled]),
      Object.keys(localStorage).sort(),
      [document.activeElement.id, `${getSelection()}`],
    ]);
  });
}

// Whatever leads to Draw, and whatever on Draw comes under it, two presses do what one does.
await withTab(process.env.SITE, async (tab) => {
  await tab.resize(desktop);
  await tab.visit("/");
  await tab.click("Fish", "Keep");
  await tab.see(".toast");

  // These are blank in every picture here, and aren't under the help.
  const own = await middleOfCell(tab, "#board", [1, 2]);
  const blank = await middleOfCell(tab, "#board", [1, 17]);
  await click(tab, own);
  await tab.click("Rocket");
  const spots = { "#board": blank };
  for (const control of controls) spots[control] = await middleOf(tab, control);
  const stored = await tab.run(() => ({ ...localStorage }));

  // Starts afresh, and moves what's to be pressed to the spot. Returns where to press.
  async function setUp(press, [steps, selector, address = "/"], spot) {
    await tab.run((items) => {
      for (const area of [localStorage, sessionStorage]) area.clear();
      Object.assign(localStorage, items);
      document.body.replaceChildren();
    }, stored);

    // Chromium goes on counting quick taps through a page load, and a tap elsewhere ends that. The
    // next could otherwise count as the last trial's third, which the page would rightly drop.
    await press(tab, { x: 1, y: 1 });
    await tab.visit(address);
    await tab.see("main");
    await tab.click(...steps);
    if (!selector) return spot;
    await tab.see(selector);
    await tab.run(() => document.getAnimations().forEach((animation) => animation.finish()));
    const from = await middleOf(tab, selector);
    if (selector === "[role=tab]") return from;
    await tab.run(([wanted, dx, dy]) => {
      const control = document.querySelector(wanted);
      (control.closest("dialog, .toasts") ?? control).style.translate = `${dx}px ${dy}px`;
    }, [selector, spot.x - from.x, spot.y - from.y]);
    return spot;
  }

  const strays = [];
  for (const press of [click, tap]) {
    await tab.send("Emulation.setTouchEmulationEnabled", { enabled: press === tap });
    for (const [name, way] of Object.entries(ways)) {
      await press(tab, await setUp(press, way, blank));
      await tab.see("body:not(:has(dialog[open], .toast)) #board");
      const once = await look(tab);
      const trials = [["#board", 0], ["#board", 150]];
      if (name === "Open") trials.push(...controls.map((control) => [control, 100]));
      for (const [under, pauseMs] of trials) {
        await pressTwice(tab, press, await setUp(press, way, spots[under]), pauseMs);
        if (await look(tab) !== once) strays.push(`${press.name} ${name} over ${under}`);
      }
    }
  }

  assert.deepEqual(strays, []);
});
