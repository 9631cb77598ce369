#!/usr/bin/env node
// Imports a very large sheet into the built site, and then again with one more row, and with new classes.
import assert from "node:assert/strict";
import { test } from "node:test";
import { openSite } from "./helpers.mjs";

const { tab } = await openSite();

// Each maker's name is near one other's.
const makerOf = (at) => (at % 2 ? `Ortega${at >> 1}, Ines` : `Inés Ortega${at >> 1}`);

async function paste(count, classCount = 20) {
  const rows = Array.from({ length: count }, (_, at) => `Oak ${at}\t${makerOf(at)}\tClass ${at % classCount}`);
  await tab.click("Import");
  await tab.type("textarea", ["Title\tMaker\tClass", ...rows].join("\n"));
}

const shows = (words) => tab.until((words) => document.body.textContent.includes(words), words);
const count = async (selector) => (await tab.texts(selector)).length;

test("1,000 rows are entered once each, however often their sheet is imported", async () => {
  for (const label of ["Start your own", "Replace", "Entries"]) await tab.click(label);
  await paste(999);
  await shows("This adds 999 entries.");
  assert.equal(await count("dialog .near-names li"), 499);
  await tab.click("Add them");
  await shows("999 quilts from 999 makers");

  await paste(1000);
  await shows("This adds 1 entry.");
  assert.equal(await count(".left-out li"), 999);
  assert.equal(await count("dialog .near-names li"), 1);
  await tab.click("Add them");
  await shows("1,000 quilts from 1,000 makers");
  assert.equal(await count(".near-names li"), 500);

  // With twice as many classes, half of the rows name another one.
  await paste(1000, 40);
  await shows("Every row is already entered");
  assert.equal(await count(".differing li"), 500);
  assert.equal(await count(".left-out li"), 500);
});
