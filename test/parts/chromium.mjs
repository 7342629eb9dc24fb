// Opens the built page in a Chromium whose printer is Save as PDF.
import { spawn } from "node:child_process";
import fs from "node:fs";
import http from "node:http";
import os from "node:os";
import path from "node:path";
import { setTimeout as sleep } from "node:timers/promises";

const types = { ".html": "text/html", ".js": "text/javascript", ".css": "text/css" };

async function serve(site) {
  const server = http.createServer((request, response) => {
    const file = path.join(site, request.url === "/" ? "index.html" : request.url);
    if (!fs.existsSync(file)) return response.writeHead(404).end();
    response.writeHead(200, { "content-type": types[path.extname(file)] ?? "text/plain" });
    response.end(fs.readFileSync(file));
  });
  await new Promise((done) => server.listen(0, "127.0.0.1", done));
  return server;
}

function launch(folder) {
  const printer = { id: "Save as PDF", origin: "local", account: "" };
  const choice = { version: 2, recentDestinations: [printer], selectedDestinationId: printer.id };
  fs.mkdirSync(`${folder}/profile/Default`, { recursive: true });
  fs.mkdirSync(`${folder}/saved`);
  fs.writeFileSync(`${folder}/profile/Default/Preferences`, JSON.stringify({
    printing: { print_preview_sticky_settings: { appState: JSON.stringify(choice) } },
    savefile: { default_directory: `${folder}/saved` },
  }));

  // Under --headless a page can't print itself, so this is the whole browser with no display.
  const flags = [
    "--ozone-platform=headless", "--ozone-override-screen-size=1440,1100", "--window-size=1440,1100",
    "--kiosk-printing", "--no-sandbox", "--no-first-run", "--disable-gpu", "--disable-dev-shm-usage",
    "--disable-background-networking", "--password-store=basic", "--remote-debugging-pipe",
    `--user-data-dir=${folder}/profile`, "about:blank",
  ];
  const program = process.env.CHROME_PATH || process.env.CHROME || "chromium";
  return spawn(program, flags, { stdio: ["ignore", "ignore", "ignore", "pipe", "pipe"] });
}

// Returns a function that makes one call of the DevTools protocol.
function connect(browser) {
  const waiting = new Map();
  let lastId = 0, unread = "";
  browser.stdio[4].setEncoding("utf8").on("data", (text) => {
    const messages = text.split("\0");
    messages[0] = unread + messages[0];
    unread = messages.pop();
    for (const message of messages.map((it) => JSON.parse(it))) waiting.get(message.id)?.(message);
  });
  return async (method, params = {}, sessionId) => {
    const id = ++lastId;
    browser.stdio[3].write(JSON.stringify({ id, method, params, sessionId }) + "\0");
    const { result, error } = await new Promise((done) => waiting.set(id, done));
    waiting.delete(id);
    if (error) throw new Error(`${method}: ${error.message}`);
    return result;
  };
}

async function until(what, look) {
  for (const deadline = Date.now() + 300_000; Date.now() < deadline; await sleep(50)) {
    const found = await look();
    if (found) return found;
  }

  throw new Error(`gave up waiting for ${what}`);
}

export async function withPage(steps) {
  const folder = fs.mkdtempSync(path.join(os.tmpdir(), "printing-"));
  const server = await serve(process.env.SITE);
  const browser = launch(folder);
  const ended = new Promise((done) => browser.on("close", done));
  const call = connect(browser);
  try {
    const { targetId } = await call("Target.createTarget", { url: "about:blank" });
    const { sessionId } = await call("Target.attachToTarget", { targetId, flatten: true });
    const send = (method, params) => call(method, params, sessionId);

    // Calls a function in the page.
    async function run(code, ...values) {
      const expression = `(${code})(...${JSON.stringify(values)})`;
      const reply = await send("Runtime.evaluate", { expression, awaitPromise: true, returnByValue: true });
      if (reply.exceptionDetails) throw new Error(reply.exceptionDetails.exception.description);
      return reply.result.value;
    }

    async function load() {
      await run(() => { document.body.replaceChildren() });
      await send("Page.navigate", { url: `http://127.0.0.1:${server.address().port}/` });
      await until("the page", () => run(() => !!document.querySelector(".sheets")).catch(() => false));
    }

    async function open(scene) {
      await run((text) => localStorage.setItem("scene", text), JSON.stringify(scene));
      await load();
    }

    const click = (label) => run(async (label) => {
      [...document.querySelectorAll("button")].find((it) => it.textContent === label).click();
      await new Promise(requestAnimationFrame);
    }, label);

    async function savedPdf() {
      const pdf = await until("a PDF", () => fs.readdirSync(`${folder}/saved`)
        .map((name) => fs.readFileSync(`${folder}/saved/${name}`))
        .find((bytes) => bytes.subarray(-8).includes("%%EOF")));
      for (const name of fs.readdirSync(`${folder}/saved`)) fs.rmSync(`${folder}/saved/${name}`);
      return pdf;
    }

    async function pressCtrlP() {
      const key = { modifiers: 2, key: "p", code: "KeyP", windowsVirtualKeyCode: 80, nativeVirtualKeyCode: 80 };
      for (const type of ["rawKeyDown", "keyUp"]) await send("Input.dispatchKeyEvent", { type, ...key });
    }

    const printers = { "the Print button": () => click("Print"), "Ctrl+P": pressCtrlP };

    await load();
    await steps({ send, run, open, click, print: (way) => printers[way]().then(savedPdf) });
  } finally {
    call("Browser.close");
    await ended;
    server.close();
    server.closeAllConnections();
    fs.rmSync(folder, { recursive: true, force: true, maxRetries: 5 });
  }
}
