#!/usr/bin/env node
// Whatever becomes of a download, a month's figures come within ten seconds of opening the ledger
// or turning to it, and don't change when the download ends after all.
import assert from "node:assert";
import { setTimeout as sleep } from "node:timers/promises";
import { bestDay, inJanuary, network, startBrowser } from "./support/chromium.mjs";

const sound = network.carry;

// Each of these does its worst to a response, and returns what would finish it.
const faults = {
  unanswered: (response, body) => () => response.end(body),
  "stopped halfway": (response, body) => {
    response.write(body.subarray(0, 1000));
    return () => response.end(body.subarray(1000));
  },
  "broken late": response => () => response.destroy(),
  "broken at once": response => {
    response.destroy();
    return () => {};
  },
};

const browser = startBrowser();
await (await browser.openTab("/", inJanuary(8))).play(bestDay.join(" "));

const figures = "1 | 15 of 15 | 57 | 57";
for (const [index, [name, fault]] of Object.entries(faults).entries()) {
  console.log(name);
  const isInFebruary = index % 2 === 1;
  network.carry = sound;
  const tab = await browser.openTab("/", inJanuary(isInFebruary ? 32 : 8));
  const held = [];
  network.carry = (response, body) => held.push(fault(response, body));
  await tab.click(".to-ledger");
  if (isInFebruary) await tab.click("[aria-label='Previous month']");
  await tab.shows(".sums dd", figures, 10);

  assert(held.length > 0, "nothing was downloaded");
  network.carry = sound;
  for (const finish of held) finish();
  for (let looks = 0; looks < 20; looks++) {
    await sleep(50);
    assert.equal(await tab.text(".sums dd"), figures);
  }
}

process.exit(0);
