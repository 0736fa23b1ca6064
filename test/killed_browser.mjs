#!/usr/bin/env node
// A day outlasts a browser that's really killed, and not storage that's really cleared.
import { setTimeout as sleep } from "node:timers/promises";
import { bestDay, origin, startBrowser } from "./support/chromium.mjs";

let browser = startBrowser();
let tab = await browser.openTab("/?market=8");
await tab.play(bestDay.join(" "));
await sleep(2000);
await browser.kill();

browser = startBrowser();
tab = await browser.openTab("/?market=8");
await tab.shows(".basket b", "11 | 18 | 10 | 13 | 5");

await tab.send("Page.close");
const other = await browser.openTab("/?market=9");
await sleep(1000);
await other.send("Storage.clearDataForOrigin", { origin, storageTypes: "all" });
tab = await browser.openTab("/?market=8");
await sleep(1000);
await tab.shows(".basket b", "");
process.exit(0);
