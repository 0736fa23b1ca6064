// Serves the built site, and drives a real Chromium at it, for what a page test can't do: kill the
// browser, or hold up its downloads.
import { spawn, spawnSync } from "node:child_process";
import { existsSync, mkdtempSync, readFileSync, rmSync, writeFileSync } from "node:fs";
import { createServer } from "node:http";
import { tmpdir } from "node:os";
import { extname, join } from "node:path";
import { setTimeout as sleep } from "node:timers/promises";

const chromium = process.env.CHROME_PATH ?? process.env.CHROME ?? "chromium";
if (spawnSync(chromium, ["--version"]).error) {
  writeFileSync(process.env.SKIP_FILE, "There's no Chromium here.");
  process.exit(0);
}

const types = { ".html": "text/html", ".js": "text/javascript", ".svg": "image/svg+xml" };

// A script may set `network.carry`, to choose what becomes of each response from then on.
export const network = { carry: (response, body) => response.end(body) };
const server = createServer((request, response) => {
  const path = join(process.env.SITE, request.url.split("?")[0].replace(/\/$/, "/index.html"));
  if (!existsSync(path)) return response.writeHead(404).end();
  network.carry(response.setHeader("content-type", types[extname(path)]), readFileSync(path));
});
await new Promise(done => server.listen(process.env.PORT, "127.0.0.1", done));
export const origin = `http://127.0.0.1:${server.address().port}`;

const profile = mkdtempSync(join(tmpdir(), "profile-"));
const running = new Set();
process.on("exit", () => {
  for (const child of running) process.kill(-child.pid, "SIGKILL");
  rmSync(profile, { recursive: true, force: true, maxRetries: 10 });
});

// Every browser has the same profile, so kill one before starting the next.
export function startBrowser() {
  const flags = ["--headless", "--no-sandbox", "--remote-debugging-pipe", `--user-data-dir=${profile}`];
  const stdio = ["ignore", "ignore", "ignore", "pipe", "pipe"];
  const child = spawn(chromium, flags, { stdio, detached: true });
  running.add(child);

  const waiting = [];
  let unread = "";
  child.stdio[4].setEncoding("utf8").on("data", text => {
    const messages = (unread + text).split("\0");
    unread = messages.pop();
    for (const message of messages.map(JSON.parse)) waiting[message.id]?.(message.result);
  });

  const send = (method, params, sessionId) => new Promise(done => {
    const id = waiting.push(done) - 1;
    child.stdio[3].write(JSON.stringify({ id, method, params, sessionId }) + "\0");
  });

  return {
    // `setUp` is a script that runs before the page's own.
    async openTab(address, setUp = "") {
      const { targetId } = await send("Target.createTarget", { url: "about:blank" });
      const { sessionId } = await send("Target.attachToTarget", { targetId, flatten: true });
      const tab = tabOn((method, params) => send(method, params, sessionId));
      await tab.send("Page.enable");
      await tab.send("Page.addScriptToEvaluateOnNewDocument", { source: setUp });
      await tab.send("Page.navigate", { url: origin + address });
      await tab.shows("h1", "Meet Me at a Word");
      return tab;
    },

    async kill() {
      running.delete(child);
      process.kill(-child.pid, "SIGKILL");
      await new Promise(done => child.on("close", done));
    },
  };
}

function tabOn(send) {
  const run = async expression => {
    const answer = await send("Runtime.evaluate", { expression, returnByValue: true, awaitPromise: true });
    return answer?.result.value;
  };

  const all = selector => `[...document.querySelectorAll(${JSON.stringify(selector)})]`;
  const text = selector => run(`${all(selector)}.map(it => it.textContent).join(" | ")`);

  async function click(selector) {
    await run(`${all(selector)}[0].click()`);
    await sleep(30);
  }

  async function shows(selector, expected, seconds = 30) {
    const deadline = Date.now() + seconds * 1000;
    while (await text(selector) !== expected) {
      if (Date.now() > deadline) throw Error(`${selector} has "${await text(selector)}", not "${expected}"`);
      await sleep(20);
    }
  }

  // Makes moves such as "BAND BARD walk pay".
  async function play(moves) {
    for (const move of moves.split(" ")) {
      if (move === "pay" || move === "walk") {
        await click(move === "pay" ? ".deal .primary" : "[aria-label='Walk away']");
        continue;
      }

      const tiles = (await text(".offer .tile")).split(" | ");
      const position = tiles.findIndex((tile, at) => tile[0] !== move[at]);
      for (const id of [`#position-${position}`, `#key-${move[position]}`, "#offer"]) await click(id);
    }
  }

  return { send, run, text, click, shows, play };
}

// A script for `openTab`, which starts the page's clock at noon on this day of January 2027.
export const inJanuary = day => `{
  const [now, ahead] = [Date.now, new Date(2027, 0, ${day}, 12) - Date.now()];
  Date.now = () => now() + ahead;
}`;

// The best moves at each stall of market 8.
export const bestDay = [
  "BAND BARD walk pay",
  "walk RUGS RUNS pay",
  "CATS MATS walk MARS pay",
  "SPED SEED SLED SLID SAID pay",
  "HALT walk walk HART DART pay",
];
