#!/usr/bin/env node
// A full month's figures fill in, though the server never answers the request for a worker.
import { readFileSync } from "node:fs";
import { inJanuary, network, startBrowser } from "./support/chromium.mjs";

// Each line has the best moves at one market.
const days = readFileSync(new URL("support/january.txt", import.meta.url), "utf8").trim().split("\n");
const bought = moves => ({ moves: moves.split(" "), tries: 1, has_tip: false, is_paid: true });
const diary = JSON.stringify({ markets: days.map((day, at) => [at + 1, day.split("; ").map(bought)]) });

const tab = await startBrowser().openTab("/", `${inJanuary(31)} localStorage.diary = '${diary}'`);
network.carry = () => {};
const start = Date.now();
await tab.click(".to-ledger");
await tab.shows(".sums dd", "31 | 465 of 465 | 1701 | 1701");
console.log(`The figures took ${Date.now() - start} ms.`);
process.exit(0);
