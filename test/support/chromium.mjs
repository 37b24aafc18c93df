// Drives a built site in Chromium, for what a page test can't do: split it into sheets of paper,
// refuse the clipboard, lose the release of a mouse button, time a double click, go on after a panic,
// race two tabs, or close the browser.
import { spawn } from "node:child_process";
import { once } from "node:events";
import { mkdtemp, readFile, rm } from "node:fs/promises";
import { createServer } from "node:http";
import { tmpdir } from "node:os";
import { extname, join } from "node:path";
import { setTimeout as sleep } from "node:timers/promises";

const patienceMs = 30_000;
const contentTypes = {
  ".html": "text/html",
  ".css": "text/css",
  ".js": "text/javascript",
  ".mjs": "text/javascript",
  ".svg": "image/svg+xml",
};

async function serve(folder) {
  const server = createServer(async (request, response) => {
    const path = new URL(request.url, "http://127.0.0.1").pathname;
    const file = join(folder, path === "/" ? "index.html" : path);
    const body = await readFile(file).catch(() => null);
    const type = contentTypes[extname(file)] ?? "application/octet-stream";
    response.writeHead(body ? 200 : 404, { "content-type": type }).end(body);
  });

  await once(server.listen(0, "127.0.0.1"), "listening");
  return server;
}

// Returns a function that sends a DevTools command. Each message ends with a zero byte.
function connect(chromium) {
  const waiting = new Map();
  let lastId = 0, unread = "";
  chromium.stdio[4].setEncoding("utf8").on("data", (text) => {
    const messages = (unread + text).split("\0");
    unread = messages.pop();
    for (const message of messages.map((json) => JSON.parse(json))) {
      waiting.get(message.id)?.(message);
    }
  });

  return async (method, params, sessionId) => {
    const id = ++lastId;
    chromium.stdio[3].write(JSON.stringify({ id, method, params, sessionId }) + "\0");
    const { result, error } = await new Promise((resolve) => waiting.set(id, resolve));
    if (error) throw new Error(`${method}: ${error.message}`);
    return result;
  };
}

async function openTab(sendToBrowser, origin) {
  const { targetId } = await sendToBrowser("Target.createTarget", { url: "about:blank" });
  const { sessionId } = await sendToBrowser("Target.attachToTarget", { targetId, flatten: true });
  const send = (method, params) => sendToBrowser(method, params, sessionId);

  // Runs a function in the page, and returns its result.
  async function run(code, argument) {
    const expression = `(${code})(${JSON.stringify(argument)})`;
    const params = { expression, returnByValue: true, awaitPromise: true };
    return (await send("Runtime.evaluate", params)).result.value;
  }

  async function until(check, argument) {
    const deadline = Date.now() + patienceMs;
    while (await run(check, argument) !== true) {
      if (Date.now() > deadline) throw new Error(`Gave up waiting for ${argument}`);
      await sleep(50);
    }
  }

  // A label only has to start with what's wanted.
  const clickOn = (label) => until((wanted) => {
    const control = [...document.querySelectorAll("button:enabled, label")]
      .find((element) => (element.ariaLabel ?? element.textContent).startsWith(wanted));
    control?.click();
    return control !== undefined;
  }, label);

  return {
    send,
    run,
    openAnother: () => openTab(sendToBrowser, origin),
    visit: (path) => send("Page.navigate", { url: origin + path }),
    see: (selector) => until((wanted) => document.querySelector(wanted) !== null, selector),
    resize: ({ width, height, mobile = false }) =>
      send("Emulation.setDeviceMetricsOverride", { width, height, mobile, deviceScaleFactor: 1 }),

    async click(...labels) {
      for (const label of labels) await clickOn(label);
    },

    // The first frame delivers any input that's still on its way, and by the second it's drawn.
    untilDrawn: () => run(async () => {
      for (let i = 0; i < 2; i++) await new Promise(requestAnimationFrame);
    }),
  };
}

async function withBrowser(profile, origin, steps) {
  const flags = ["--headless", "--remote-debugging-pipe", `--user-data-dir=${profile}`];

  // Chromium won't start its sandbox as root.
  if (process.getuid?.() === 0) flags.push("--no-sandbox");
  const chromium = spawn(process.env.CHROME_PATH ?? "chromium", flags, {
    stdio: ["ignore", "ignore", "ignore", "pipe", "pipe"],
  });

  const exited = once(chromium, "exit");
  try {
    await Promise.race([
      openTab(connect(chromium), origin).then(steps),
      exited.then(() => Promise.reject(new Error("Chromium stopped early"))),
    ]);
  } finally {
    chromium.kill();
    await exited;
  }
}

// The browser is closed after each visit, and opened again with what it had stored.
export async function withTab(site, ...visits) {
  const server = await serve(site);
  const profile = await mkdtemp(join(tmpdir(), "maze-"));
  try {
    const origin = `http://127.0.0.1:${server.address().port}`;
    for (const steps of visits) await withBrowser(profile, origin, steps);
  } finally {
    server.close();
    await rm(profile, { recursive: true, force: true, maxRetries: 10 });
  }
}
