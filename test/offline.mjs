#!/usr/bin/env node
// Visits the built site once, stops its server, and judges on. A page test has no service worker.
import assert from "node:assert/strict";
import { test } from "node:test";
import { openSite } from "./helpers.mjs";

const { site, tab } = await openSite();

async function open(address, heading) {
  await tab.run(() => (window.isOldPage = true));
  await tab.call("Page.navigate", { url: site.origin + address });
  await tab.until(
    (heading) => !window.isOldPage && document.querySelector("h1")?.textContent === heading,
    heading,
  );
}

test("after one visit, every screen opens and verdicts are kept with no server", async () => {
  await tab.until(() => document.querySelector("h1")?.textContent === "Wall Quilts");
  await tab.until(() => navigator.serviceWorker.controller?.state === "activated");
  site.close();
  await assert.rejects(fetch(site.origin));
  await tab.call("Network.clearBrowserCache");

  await open("/setup", "Setup");
  await open("/entries", "Entries");
  await open("/awards", "Cedar Valley Quilt Show");
  await open("/cards", "Comment cards");
  await open("/", "Wall Quilts");
  assert.deepEqual(await tab.texts(".stage .tag"), ["No. 201", "No. 203"]);
  await tab.run(() => document.querySelector(".choice").click());
  await tab.until(() => document.querySelector(".last-change").textContent !== "");
  await open("/", "Wall Quilts");
  assert.deepEqual(await tab.texts(".stage .tag"), ["No. 204", "No. 205"]);
});
