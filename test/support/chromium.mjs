// Opens the built site in Chromium, for the settings that Stet's page tests can't choose: the
// browser's default font, and forced colors.
import { spawn, spawnSync } from "node:child_process";
import { once } from "node:events";
import { mkdtempSync, readFileSync, rmSync } from "node:fs";
import { createServer } from "node:http";
import { tmpdir } from "node:os";
import { extname, join } from "node:path";

const types = { ".html": "text/html", ".js": "text/javascript", ".svg": "image/svg+xml" };

async function serve(site) {
  const server = createServer((request, response) => {
    const file = request.url === "/" ? "index.html" : request.url;
    try {
      const body = readFileSync(join(site, file));
      response.writeHead(200, { "content-type": types[extname(file)] ?? "text/plain" }).end(body);
    } catch {
      response.writeHead(404).end();
    }
  });
  await once(server.listen(0, "127.0.0.1"), "listening");
  return server;
}

function launch(profile) {
  const names = ["chromium", "chromium-browser", "chrome-headless-shell", "google-chrome"];
  const program = [process.env.CHROME, process.env.CHROME_PATH, ...names].find(
    (name) => name && spawnSync(name, ["--version"]).status === 0,
  );
  if (!program) throw new Error("Chromium isn't on the PATH, or at CHROME_PATH");
  const flags = ["--headless", "--remote-debugging-pipe", `--user-data-dir=${profile}`];

  // Chromium's sandbox won't start for root.
  if (process.getuid?.() === 0) flags.push("--no-sandbox");
  return spawn(program, flags, { stdio: ["ignore", "ignore", "ignore", "pipe", "pipe"] });
}

// Returns a function that sends a DevTools command, and gives its result.
function connect(browser) {
  const waiting = new Map();
  let sent = 0;
  let unread = "";
  browser.stdio[4].setEncoding("utf8").on("data", (text) => {
    const messages = (unread + text).split("\0");
    unread = messages.pop();
    for (const reply of messages.map((message) => JSON.parse(message))) {
      waiting.get(reply.id)?.(reply);
    }
  });

  return async (method, params, sessionId) => {
    const id = ++sent;
    browser.stdio[3].write(`${JSON.stringify({ id, method, params, sessionId })}\0`);
    const reply = await new Promise((resolve) => waiting.set(id, resolve));
    if (reply.error) throw new Error(`${method}: ${reply.error.message}`);
    return reply.result;
  };
}

class Tab {
  constructor(send, address) {
    this.send = send;
    this.address = address;
  }

  // Calls a function in the page.
  async run(code, ...values) {
    const { result, exceptionDetails } = await this.send("Runtime.evaluate", {
      expression: `(${code})(...${JSON.stringify(values)})`,
      awaitPromise: true,
      returnByValue: true,
    });
    if (exceptionDetails) throw new Error(result.description);
    return result.value;
  }

  async until(code, ...values) {
    for (const deadline = Date.now() + 30_000; Date.now() < deadline; ) {
      if (await this.run(code, ...values)) return;
      await new Promise((resolve) => setTimeout(resolve, 20));
    }
    throw new Error(`this never came true: ${code}`);
  }

  // The canvas is measured in one frame, and what lies over it is placed by the next.
  settle() {
    return this.run(async () => {
      for (let frame = 0; frame < 2; frame++) await new Promise(requestAnimationFrame);
      for (const animation of document.getAnimations()) animation.finish();
    });
  }

  // Loads the page afresh, with just these values saved.
  async open(saved = {}) {
    await this.send("Page.navigate", { url: `${this.address}/icon.svg` });
    await this.until(() => location.pathname === "/icon.svg");
    await this.run((values) => {
      localStorage.clear();
      for (const key in values) localStorage.setItem(key, JSON.stringify(values[key]));
    }, saved);
    await this.send("Page.navigate", { url: this.address });
    await this.until(() => document.querySelector(".bubble") !== null);
    await this.settle();
  }

  async resize(width, height) {
    const metrics = { width, height, deviceScaleFactor: 1, mobile: false };
    await this.send("Emulation.setDeviceMetricsOverride", metrics);
    await this.until((w, h) => innerWidth === w && innerHeight === h, width, height);
    await this.settle();
  }

  async click(selector) {
    await this.run((target) => document.querySelector(target).click(), selector);
    await this.settle();
  }
}

// Runs the checks, each of which returns what it found wrong, and fails if there's anything.
export async function check(checks) {
  const server = await serve(process.env.SITE);
  const profile = mkdtempSync(join(tmpdir(), "stones-"));
  const browser = launch(profile);
  const send = connect(browser);
  const exited = once(browser, "exit");
  setTimeout(() => browser.kill(), 300_000).unref();
  exited.then(() => server.close());
  try {
    const { targetId } = await send("Target.createTarget", { url: "about:blank" });
    const { sessionId } = await send("Target.attachToTarget", { targetId, flatten: true });
    const address = `http://127.0.0.1:${server.address().port}`;
    const tab = new Tab((method, params) => send(method, params, sessionId), address);
    for (const [title, find_faults] of Object.entries(checks)) {
      const faults = await find_faults(tab);
      console.log(`${faults.length === 0 ? "ok" : `FAILED, ${faults.length} faults`}: ${title}`);
      for (const fault of faults.slice(0, 12)) console.log(`  ${fault}`);
      if (faults.length > 0) process.exitCode = 1;
    }
  } finally {
    send("Browser.close");
    await exited;
    rmSync(profile, { recursive: true, force: true, maxRetries: 5 });
  }
}

// A saved game. A word is fed, a letter is swallowed, and a letter after a minus is coughed up.
export function bookmark(outing, moves = "") {
  const move_for = (text) => {
    if (text[0] === "-") return { cough: text.charCodeAt(1) };
    return text.length === 1 ? { swallow: text.charCodeAt(0) } : { feed: btoa(text) };
  };
  return { outing, moves: moves.split(" ").filter(Boolean).map(move_for) };
}
