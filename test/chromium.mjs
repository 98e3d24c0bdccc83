// Drives the built page in Chromium, for the scripts beside this file.
import { spawn } from "node:child_process";
import { mkdtempSync, readFileSync, rmSync } from "node:fs";
import { createServer } from "node:http";
import { tmpdir } from "node:os";
import { extname, join } from "node:path";

const types = { ".html": "text/html", ".js": "text/javascript", ".svg": "image/svg+xml" };

const keyCodes = { Escape: 27, ArrowUp: 38, ArrowRight: 39 };
const modifierBits = { Control: 2, Shift: 8 };

async function serve(folder) {
  const server = createServer((request, response) => {
    const file = join(folder, request.url === "/" ? "index.html" : request.url);
    try {
      const body = readFileSync(file);
      response.writeHead(200, { "content-type": types[extname(file)] }).end(body);
    } catch {
      response.writeHead(404).end();
    }
  });
  await new Promise((listening) => server.listen(0, "127.0.0.1", listening));
  return server;
}

// Returns a function that sends one command of the DevTools protocol, and waits for its answer.
function connect(browser) {
  const waiting = new Map();
  let lastId = 0, unread = "";
  browser.stdio[4].setEncoding("utf8").on("data", (text) => {
    const messages = (unread + text).split("\0");
    unread = messages.pop();
    for (const message of messages.map((it) => JSON.parse(it))) waiting.get(message.id)?.(message);
  });

  return async (method, params = {}, sessionId) => {
    const id = ++lastId;
    browser.stdio[3].write(JSON.stringify({ id, method, params, sessionId }) + "\0");
    const { result, error } = await new Promise((answered) => waiting.set(id, answered));
    if (error) throw new Error(`${method}: ${error.message}`);
    return result;
  };
}

function pageFor(send, address) {
  // Runs a function in the page, and returns its result.
  async function run(code, ...args) {
    const expression = `(${code})(...${JSON.stringify(args)})`;
    const answer = await send("Runtime.evaluate", { expression, awaitPromise: true, returnByValue: true });
    if (answer.exceptionDetails) throw new Error(answer.exceptionDetails.exception.description);
    return answer.result.value;
  }

  const settle = () => run(async () => {
    for (let frame = 0; frame < 3; frame++) await new Promise(requestAnimationFrame);
    for (const animation of document.getAnimations()) animation.finish();
  });

  async function load() {
    await send("Page.navigate", { url: address });
    while (!(await run(() => document.querySelector("main") !== null).catch(() => false)));
    await settle();
  }

  async function press(...keys) {
    for (const written of keys) {
      const [key, held] = written.split("+").reverse();
      const event = { key, windowsVirtualKeyCode: keyCodes[key], modifiers: modifierBits[held] };
      await send("Input.dispatchKeyEvent", { ...event, type: "keyDown" });
      await send("Input.dispatchKeyEvent", { ...event, type: "keyUp" });
      await settle();
    }
  }

  async function click(selector) {
    await run((it) => document.querySelector(it).click(), selector);
    await settle();
  }

  async function hover(selector) {
    const box = await run((it) => document.querySelector(it).getBoundingClientRect().toJSON(), selector);
    await send("Input.dispatchMouseEvent", { type: "mouseMoved", x: box.x + 5, y: box.y + box.height / 2 });
    await settle();
  }

  async function paste(text) {
    await run((text) => {
      const clipboardData = new DataTransfer();
      clipboardData.setData("text/plain", text);
      const event = new ClipboardEvent("paste", { clipboardData, bubbles: true, cancelable: true });
      document.querySelector("#sentence").dispatchEvent(event);
    }, text);
    await settle();
  }

  const texts = (selector) => run((it) => [...document.querySelectorAll(it)].map((found) => found.textContent), selector);

  return { send, run, load, press, click, hover, paste, texts };
}

// Serves the site in SITE, and gives `steps` a tab of a new browser, with nothing loaded yet.
export async function withPage(steps) {
  const server = await serve(process.env.SITE);
  const profile = mkdtempSync(join(tmpdir(), "labeller-"));
  const browser = spawn(
    process.env.CHROME_PATH || "chromium",
    ["--headless", "--no-sandbox", "--remote-debugging-pipe", "--window-size=1280,900", `--user-data-dir=${profile}`],
    { stdio: ["ignore", "ignore", "ignore", "pipe", "pipe"] },
  );
  const ended = new Promise((end) => browser.on("exit", end));
  const send = connect(browser);
  try {
    const { targetId } = await send("Target.createTarget", { url: "about:blank" });
    const { sessionId } = await send("Target.attachToTarget", { targetId, flatten: true });
    const address = `http://127.0.0.1:${server.address().port}/`;
    await steps(pageFor((method, params) => send(method, params, sessionId), address));
  } finally {
    send("Browser.close");
    await ended;
    server.close();
    rmSync(profile, { recursive: true, force: true, maxRetries: 10 });
  }
}
