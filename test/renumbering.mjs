#!/usr/bin/env node
// Corrects the number of Best of Show in the built site, once a very large show has been judged.
import assert from "node:assert/strict";
import { after, test } from "node:test";
import { openTab, serve } from "./chromium.mjs";

const upTo = (count) => Array.from({ length: count }, (_, index) => index + 1);
const [numbers, classes] = [upTo(1000), upTo(5)];
const classOf = (number) => ((number - 1) % classes.length) + 1;
const places = classes.flatMap((id) => upTo(3).map((place) => (
  [{ place: [id, place] }, id + (place - 1) * classes.length]
)));

// The judge has preferred the lower number, in each class and for Best of Show.
const show = {
  schedule: { classes: classes.map((id) => [id, { name: `Class ${id}` }]), last_id: classes.length },
  entries: numbers.map((number) => [
    number,
    { number, title: "Oak", maker: `Maker ${number}`, class: classOf(number), verdict: "held" },
  ]),
  comparisons: numbers.slice(1).map((loser) => (loser > classes.length
    ? { contest: { class: classOf(loser) }, winner: loser - classes.length, loser }
    : { contest: "best_of_show", winner: 1, loser })),
  winners: [...places, ["best_of_show", 1]],
};

const site = await serve(process.env.SITE);
const tab = await openTab();
after(() => Promise.all([tab.close(), site.close()]));

const texts = (selector) =>
  tab.run((selector) => [...document.querySelectorAll(selector)].map((one) => one.textContent), selector);
const appears = (selector) => tab.until((selector) => document.querySelector(selector) !== null, selector);

test("among 1,000 quilts, a winner's number is corrected, and nothing else changes", async () => {
  await tab.call("Page.navigate", { url: site.origin });
  await tab.openBackup(show);
  await tab.click("Entries");
  await appears("[aria-label='Change No. 1']");
  await tab.run(() => document.querySelector("[aria-label='Change No. 1']").click());
  await tab.click("Edit details…");
  await appears("dialog [inputmode=numeric]");
  await tab.run(() => {
    const field = document.querySelector("dialog [inputmode=numeric]");
    field.value = "999999";
    field.dispatchEvent(new Event("input", { bubbles: true }));
  });
  await tab.click("Update");

  await tab.click("Awards");
  await appears(".best-words");
  assert.deepEqual(await texts("hgroup p"), ["16 ribbons awarded"]);
  assert.deepEqual(await texts(".best-words p:last-child"), ["No. 999999 · Class 1"]);
  assert.deepEqual(
    await texts(".outcome"),
    places.map(([, number]) => `No. ${number === 1 ? 999999 : number}, Oak`),
  );
});
