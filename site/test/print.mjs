#!/usr/bin/env node
// Really prints the built page. A page test only switches to the print styles, which hide a button
// and so end its preview. A real print leaves the pointer and the focus where they are.
import assert from "node:assert/strict";
import { spawn } from "node:child_process";
import { once } from "node:events";
import fs from "node:fs";
import http from "node:http";
import os from "node:os";
import path from "node:path";

const { SITE, CHROME, CHROME_PATH } = process.env;
const types = { ".html": "text/html", ".js": "text/javascript", ".css": "text/css" };
const server = http.createServer((request, response) => {
  const file = path.join(SITE, request.url === "/" ? "index.html" : request.url);
  if (!fs.existsSync(file)) return response.writeHead(404).end();
  response.writeHead(200, { "content-type": types[path.extname(file)] ?? "text/plain" });
  response.end(fs.readFileSync(file));
});
await once(server.listen(0, "127.0.0.1"), "listening");

// Chromium can't have its sandbox as root.
const profile = fs.mkdtempSync(path.join(os.tmpdir(), "print-"));
const flags = ["--headless", "--remote-debugging-pipe", `--user-data-dir=${profile}`];
if (process.getuid() === 0) flags.push("--no-sandbox");
const chromium = spawn(CHROME ?? CHROME_PATH ?? "chromium", flags, {
  stdio: ["ignore", "ignore", "pipe", "pipe", "pipe"],
});

// Chromium's helpers outlive it, and go on writing to the profile. They all share its stderr, so
// "close" comes only once the last of them has gone, whereas "exit" doesn't wait for them.
chromium.stderr.resume();
const allGone = once(chromium, "close");

const waiting = [];
let unread = "";
chromium.stdio[4].on("data", (data) => {
  const messages = (unread + data).split("\0");
  unread = messages.pop();
  for (const message of messages.map((text) => JSON.parse(text))) waiting[message.id]?.(message);
});

async function call(method, params = {}, sessionId) {
  const { result, error } = await new Promise((resolve) => {
    const id = waiting.push(resolve) - 1;
    chromium.stdio[3].write(JSON.stringify({ id, method, params, sessionId }) + "\0");
  });
  assert.ifError(error ?? result.exceptionDetails);
  return result;
}

// This runs in the page, ahead of its own listeners, so it finds the page as it was printed.
function watchPaper() {
  const all = (selector) => [...document.querySelectorAll(selector)];
  window.read = () => ({
    cells: all("td input").map((cell) => `${cell.id} ${cell.value} ${cell.parentNode.className}`),
    lines: all(".diagram .path, .before").map((line) => line.getAttribute("points")),
    conflicts: all(".overlap").length,
    words: all("th.train, td.next, .problem h3, .badge, .connection").map((it) => it.textContent),
  });
  addEventListener("afterprint", () => (window.paper = read()));
}

async function openTab(browserContextId) {
  const { targetId } = await call("Target.createTarget", { url: "about:blank", browserContextId });
  const { sessionId } = await call("Target.attachToTarget", { targetId, flatten: true });
  const send = (method, params) => call(method, params, sessionId);
  const run = async (expression) =>
    (await send("Runtime.evaluate", { expression, returnByValue: true, awaitPromise: true })).result.value;
  const until = async (condition) => {
    for (let tries = 0; !(await run(condition)); tries++) {
      assert(tries < 600, `never true: ${condition}`);
      await new Promise((resolve) => setTimeout(resolve, 50));
    }
  };
  const settle = () => run("new Promise(done => requestAnimationFrame(() => requestAnimationFrame(done)))");
  const find = (name) =>
    `[...document.querySelectorAll("button, input, [role=menuitem]")]
      .find(it => (it.ariaLabel ?? it.textContent.trim()) === ${JSON.stringify(name)})`;

  await send("Page.enable");
  await send("Emulation.setFocusEmulationEnabled", { enabled: true });
  await send("Emulation.setDeviceMetricsOverride", { width: 1440, height: 1000, deviceScaleFactor: 1, mobile: false });
  await send("Page.addScriptToEvaluateOnNewDocument", { source: `(${watchPaper})()` });
  await send("Page.navigate", { url: `http://127.0.0.1:${server.address().port}/` });
  await until(`document.querySelector("td input") !== null`);
  return {
    read: () => run("read()"),
    focus: (name) => run(`${find(name)}.focus()`).then(settle),
    type: (text) => send("Input.insertText", { text }).then(settle),
    async press(key, windowsVirtualKeyCode, text) {
      await send("Input.dispatchKeyEvent", { type: "keyDown", key, windowsVirtualKeyCode, text });
      await send("Input.dispatchKeyEvent", { type: "keyUp", key, windowsVirtualKeyCode });
      await settle();
    },
    async pointAt(name) {
      const box = await run(`${find(name)}.getBoundingClientRect().toJSON()`);
      await send("Input.dispatchMouseEvent", { type: "mouseMoved", x: box.x + 9, y: box.y + 9 });
      await settle();
    },
    print: () => send("Page.printToPDF"),
    paper: () => until("window.paper !== undefined").then(() => run("paper")),
  };
}

// The paper has to match what a new tab shows of the saved timetable.
async function check(title, preview) {
  const { browserContextId } = await call("Target.createBrowserContext");
  const tab = await openTab(browserContextId);
  await preview(tab);
  const previewed = await tab.read();
  await tab.print();
  const paper = await tab.paper();
  const saved = await (await openTab(browserContextId)).read();
  assert.notDeepEqual(previewed, saved, `${title}: nothing was being previewed`);
  assert.deepEqual(paper, saved, `${title}: the paper isn't the saved timetable`);
  assert.equal(paper.conflicts, 1);
  await call("Target.disposeBrowserContext", { browserContextId });
  return paper;
}

try {
  let paper = await check("pointing at Add the waits", (tab) => tab.pointAt("Add the waits"));
  assert(paper.cells.includes("cell-103-2 7:42 conflict"));
  assert(paper.words.includes("104D and 103D conflict"));

  paper = await check("pointing at Delete", async (tab) => {
    await tab.focus("105D at Minase");
    await tab.pointAt("Delete");
  });
  assert(paper.cells.includes("cell-105-0 9:20 typed") && paper.words.includes("10 of 10 kept"));

  paper = await check("after Tab", async (tab) => {
    await tab.focus("105D at Minase");
    await tab.type("921");
    await tab.press("Tab", 9);
  });
  assert(paper.cells.includes("cell-105-0 9:21 typed"));

  await check("partway through a time", async (tab) => {
    await tab.focus("103D at Sakurazaka");
    await tab.type("749");
  });

  // Headless Chromium never says that this print is over, and previews have to come back anyway.
  const tab = await openTab();
  for (const name of ["File", "Print"]) {
    await tab.focus(name);
    await tab.press("Enter", 13, "\r");
  }
  await tab.pointAt("Add the waits");
  assert.equal((await tab.read()).conflicts, 0);
} finally {
  chromium.kill();
  await allGone;
  server.close();
  fs.rmSync(profile, { recursive: true, force: true });
}
