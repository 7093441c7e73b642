// Opens the built site in Chromium, for what a page test can't see, such as styles and crashes.
import { spawn } from "node:child_process";
import { once } from "node:events";
import { existsSync } from "node:fs";
import { mkdtemp, readFile, rm } from "node:fs/promises";
import { createServer } from "node:http";
import { tmpdir } from "node:os";
import { delimiter, extname, join } from "node:path";

import { installClock } from "./clock.mjs";

const { CHROME, CHROME_PATH, PATH, SITE, STET_NO_BROWSER_SANDBOX } = process.env;
const contentTypes = { ".html": "text/html", ".js": "text/javascript", ".css": "text/css" };

// Gives `check` a tab at this address, and clears up afterward. It also gets `crash`, which kills
// the browser, starts it again and gives a new tab.
export async function withTab(address, check) {
  const program = findChromium();
  const server = await serveSite();
  const profile = await mkdtemp(join(tmpdir(), "bobbin-"));
  const url = `http://127.0.0.1:${server.address().port}${address}`;
  let browser = startChromium(program, profile);

  async function crash() {
    await browser.kill();
    browser = startChromium(program, profile);
    return openTab(browser, url);
  }

  try {
    await check(await openTab(browser, url), crash);
  } finally {
    await browser.close();
    server.close();
    await rm(profile, { recursive: true, force: true, maxRetries: 10 });
  }
}

async function serveSite() {
  const server = createServer(async (request, response) => {
    const path = new URL(request.url, "http://127.0.0.1").pathname;
    const file = join(SITE, path === "/" ? "index.html" : path);
    if (!existsSync(file)) return response.writeHead(404).end();
    response.writeHead(200, { "content-type": contentTypes[extname(file)] ?? "text/plain" });
    response.end(await readFile(file));
  });
  await once(server.listen(0, "127.0.0.1"), "listening");
  return server;
}

function findChromium() {
  const names = ["chromium", "chromium-browser", "google-chrome", "chrome-headless-shell"];
  const onPath = names.flatMap((name) => PATH.split(delimiter).map((folder) => join(folder, name)));
  const found = CHROME || CHROME_PATH || onPath.find(existsSync);
  if (!found) throw new Error("Chromium isn't on PATH, so set CHROME_PATH.");
  return found;
}

// Speaks the DevTools protocol over a pipe, where each message is JSON and ends with a zero byte.
function startChromium(program, profile) {
  const flags = ["--headless", "--remote-debugging-pipe", "--disable-background-networking"];
  if (STET_NO_BROWSER_SANDBOX === "1") flags.push("--no-sandbox");
  const child = spawn(program, [...flags, `--user-data-dir=${profile}`], {
    stdio: ["ignore", "ignore", "ignore", "pipe", "pipe"],
    timeout: 300_000,
    detached: true,
  });
  const exit = once(child, "exit");

  const waiting = [];
  let unread = "";
  child.stdio[4].setEncoding("utf8").on("data", (text) => {
    const messages = (unread + text).split("\0");
    unread = messages.pop();
    for (const reply of messages.map((it) => JSON.parse(it))) waiting[reply.id]?.(reply);
  });

  function post(method, params, sessionId) {
    child.stdio[3].write(JSON.stringify({ id: waiting.length, method, params, sessionId }) + "\0");
    return new Promise((resolve) => waiting.push(resolve));
  }

  return {
    async send(method, params, sessionId) {
      const ended = exit.then(() => ({ error: { message: "Chromium has stopped" } }));
      const reply = await Promise.race([post(method, params, sessionId), ended]);
      if (reply.error) throw new Error(`${method}: ${reply.error.message}`);
      return reply.result;
    },
    async kill() {
      process.kill(-child.pid, "SIGKILL");
      await exit;
    },
    async close() {
      if (child.stdio[3].writable) post("Browser.close");
      await exit;
    },
  };
}

async function openTab(browser, url) {
  const { targetId } = await browser.send("Target.createTarget", { url: "about:blank" });
  const { sessionId } = await browser.send("Target.attachToTarget", { targetId, flatten: true });
  const send = (method, params) => browser.send(method, params, sessionId);

  // Runs a function in the page, where it sees nothing of this file but its arguments.
  async function run(code, ...args) {
    const { result, exceptionDetails } = await send("Runtime.evaluate", {
      expression: `(${code})(...${JSON.stringify(args)})`,
      awaitPromise: true,
      returnByValue: true,
    });
    if (exceptionDetails) throw new Error(result.description);
    return result.value;
  }

  async function opened() {
    await run(() => clock.until(() => document.querySelector(".pillow")));
    await send("Animation.setPlaybackRate", { playbackRate: 0 });
  }

  async function visit(address) {
    await send("Page.navigate", { url: new URL(address, url).href });
    await opened();
  }

  await send("Page.enable");
  await send("Page.addScriptToEvaluateOnNewDocument", { source: `(${installClock})()` });
  await visit(url);
  return {
    run,
    send,
    wait: (millis) => run((millis) => clock.wait(millis), millis),
    click: (name) => run(click, name),
    heading: () => run(() => document.querySelector("main h2").textContent),
    poses: () => run(poses),
    visit,
    async reload() {
      await run(() => (window.isOld = true));
      await send("Page.reload");
      while (await run(() => window.isOld).catch(() => true));
      await opened();
    },
    settle: () => run(() => clock.settle()),
    resize: (width, height) =>
      send("Emulation.setDeviceMetricsOverride", { width, height, deviceScaleFactor: 1, mobile: false }),
    setFontSize: (pixels) => send("Page.setFontSizes", { fontSizes: { standard: pixels } }),
    boxOf: (selector) => run((it) => document.querySelector(it).getBoundingClientRect().toJSON(), selector),
  };
}

function click(name) {
  [...document.querySelectorAll("button, [role=button]")]
    .find((it) => (it.ariaLabel ?? it.textContent) === name)
    .dispatchEvent(new MouseEvent("click", { bubbles: true }));
}

// Where each thread's bobbin is drawn.
function poses() {
  const threads = [...document.querySelectorAll("[data-thread]")];
  return Object.fromEntries(
    threads.map((it) => [it.dataset.thread, it.querySelector(".bobbin").getAttribute("transform")]),
  );
}
