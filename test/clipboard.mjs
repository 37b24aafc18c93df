#!/usr/bin/env node
// If the browser won't copy a link, the page shows it in a field, whose keys are its own.
import assert from "node:assert/strict";
import { withTab } from "./support/chromium.mjs";

const right = { key: "ArrowRight", windowsVirtualKeyCode: 39 };

await withTab(process.env.SITE, async (tab) => {
  await tab.visit("/");
  await tab.click("Solve");
  await tab.run(() => {
    navigator.clipboard.writeText = () => Promise.reject(new DOMException("", "NotAllowedError"));
    document.execCommand = () => false;
  });
  await tab.click("Copy a link");
  await tab.see("input[readonly]");
  assert.match(await tab.run(() => document.querySelector("input").value), /\/\?maze=[\w-]{144}$/);

  const trail = () => tab.run(() => document.querySelector("#game .trail").getAttribute("d"));
  const before = await trail();
  await tab.run(() => document.querySelector("input").focus());
  for (const type of ["keyDown", "keyUp"]) {
    await tab.send("Input.dispatchKeyEvent", { type, ...right });
  }

  await tab.untilDrawn();
  assert.equal(await trail(), before);
});
