// Serves the built site on the loopback address, and drives it by Chromium's DevTools protocol.
import assert from "node:assert/strict";
import { spawn } from "node:child_process";
import { once } from "node:events";
import { mkdtemp, readFile, rm } from "node:fs/promises";
import { createServer } from "node:http";
import { tmpdir } from "node:os";
import { extname, join } from "node:path";

const types = { ".html": "text/html", ".js": "text/javascript", ".svg": "image/svg+xml" };

async function serve(folder) {
  const server = createServer(async (request, response) => {
    const path = new URL(request.url, "http://127.0.0.1").pathname.replace(/\/$/, "/index.html");
    const body = await readFile(join(folder, path)).catch(() => null);
    response.writeHead(body ? 200 : 404, { "content-type": types[extname(path)] ?? "text/plain" });
    response.end(body);
  });

  await once(server.listen(0, "127.0.0.1"), "listening");
  return server;
}

function launch(profile) {
  const flags = ["--headless", "--remote-debugging-pipe", "--disable-background-networking"];
  if (process.env.STET_NO_BROWSER_SANDBOX) flags.push("--no-sandbox");
  const program = process.env.CHROME ?? process.env.CHROME_PATH ?? "chromium";
  return spawn(program, [...flags, `--user-data-dir=${profile}`], {
    stdio: ["ignore", "ignore", "ignore", "pipe", "pipe"],
  });
}

// Each message is a JSON object and a zero byte.
function connect(browser) {
  const waiting = new Map();
  let lastId = 0;
  let unread = "";
  browser.stdio[4].setEncoding("utf8").on("data", (text) => {
    const messages = (unread + text).split("\0");
    unread = messages.pop();
    for (const message of messages.map((json) => JSON.parse(json))) waiting.get(message.id)?.(message);
  });

  return async (method, params = {}, sessionId) => {
    const id = ++lastId;
    browser.stdio[3].write(`${JSON.stringify({ id, method, params, sessionId })}\0`);
    const { result, error } = await new Promise((resolve) => waiting.set(id, resolve));
    if (error) throw new Error(`${method}: ${error.message}`);
    return result;
  };
}

async function openTab(call, address) {
  const { browserContextId } = await call("Target.createBrowserContext");
  const { targetId } = await call("Target.createTarget", { url: "about:blank", browserContextId });
  const { sessionId } = await call("Target.attachToTarget", { targetId, flatten: true });
  const send = (method, params) => call(method, params, sessionId);

  const tab = {
    send,

    // Runs a function in the page.
    async run(code, ...args) {
      const expression = `(${code})(...${JSON.stringify(args)})`;
      const reply = await send("Runtime.evaluate", { expression, awaitPromise: true, returnByValue: true });
      if (reply.exceptionDetails) throw new Error(reply.exceptionDetails.exception.description);
      return reply.result.value;
    },

    // Waits for the selector to match, and gives each match's text.
    async waitFor(selector) {
      const read = (selector) => [...document.querySelectorAll(selector)].map((match) => match.textContent);
      for (const deadline = Date.now() + 30_000; Date.now() < deadline; ) {
        const texts = await tab.run(read, selector);
        if (texts.length > 0) return texts;
        await new Promise((resolve) => setTimeout(resolve, 20));
      }

      throw new Error(`Nothing matched ${selector}: ${await tab.run(() => document.body.innerText)}`);
    },

    click: (selector) => tab.run((selector) => document.querySelector(selector).click(), selector),

    async press(key, code = key, { shift = false } = {}) {
      const modifiers = shift ? 8 : 0;
      for (const type of ["keyDown", "keyUp"]) await send("Input.dispatchKeyEvent", { type, key, code, modifiers });
    },

    // `fontSize` is the browser's own setting. This fails unless the page sees all three sizes.
    async resize({ width, height, fontSize = 16, pixelRatio = 2, isPhone = false }) {
      await send("Emulation.setDeviceMetricsOverride", { width, height, deviceScaleFactor: pixelRatio, mobile: isPhone });
      await send("Page.setFontSizes", { fontSizes: { standard: fontSize } });
      assert.deepEqual(
        await tab.run(() => [innerWidth, innerHeight, parseFloat(getComputedStyle(document.documentElement).fontSize)]),
        [width, height, fontSize]);
    },

    close: () => call("Target.disposeBrowserContext", { browserContextId }),
  };

  await send("Emulation.setFocusEmulationEnabled", { enabled: true });
  await tab.resize({ width: 1280, height: 800 });
  await send("Page.navigate", { url: address });
  await tab.waitFor(".hero");
  return tab;
}

// Runs each check in a tab with storage of its own. One that fails is reported, and the rest still run.
export async function runChecks(checks) {
  const server = await serve(process.env.SITE);
  const profile = await mkdtemp(join(tmpdir(), "bib-numbers-"));
  const browser = launch(profile);
  const exited = once(browser, "exit");
  const timer = setTimeout(() => browser.kill(), 300_000);
  const call = connect(browser);

  async function runAll() {
    for (const [title, check] of Object.entries(checks)) {
      const tab = await openTab(call, `http://127.0.0.1:${server.address().port}/`);
      try {
        await check(tab);
        console.log(`passed: ${title}`);
      } catch (error) {
        console.error(`FAILED: ${title}\n${error.stack}`);
        process.exitCode = 1;
      }

      await tab.close();
    }
  }

  try {
    await Promise.race([runAll(), exited.then(() => Promise.reject(new Error("Chromium stopped early")))]);
  } finally {
    clearTimeout(timer);
    browser.kill();
    server.close();
    await exited;
    await rm(profile, { recursive: true, force: true, maxRetries: 10 });
  }
}
