#!/usr/bin/env node
// Corrects the number of Best of Show in the built site, once a very large show has been judged.
import assert from "node:assert/strict";
import { test } from "node:test";
import { openSite, upTo } from "./helpers.mjs";

const [numbers, classes] = [upTo(1000), upTo(5)];
const classOf = (number) => ((number - 1) % classes.length) + 1;
const places = classes.flatMap((id) => upTo(3).map((place) => (
  [{ place: [id, place] }, id + (place - 1) * classes.length]
)));

// The judge has preferred the lower number, in each class and for Best of Show.
const show = {
  schedule: { classes: classes.map((id) => [id, { name: `Class ${id}` }]), last_id: classes.length },
  entries: numbers.map((number) => [
    number,
    { number, title: "Oak", maker: `Maker ${number}`, class: classOf(number), verdict: "held" },
  ]),
  comparisons: numbers.slice(1).map((loser) => (loser > classes.length
    ? { contest: { class: classOf(loser) }, winner: loser - classes.length, loser }
    : { contest: "best_of_show", winner: 1, loser })),
  winners: [...places, ["best_of_show", 1]],
};

const { tab } = await openSite();

test("among 1,000 quilts, a winner's number is corrected, and nothing else changes", async () => {
  await tab.openBackup(show);
  await tab.click("Entries");
  await tab.appears("[aria-label='Change No. 1']");
  await tab.run(() => document.querySelector("[aria-label='Change No. 1']").click());
  await tab.click("Edit details…");
  await tab.type("dialog [inputmode=numeric]", "999999");
  await tab.click("Update");

  await tab.click("Awards");
  await tab.appears(".best-words");
  assert.deepEqual(await tab.texts("hgroup p"), ["16 ribbons awarded"]);
  assert.deepEqual(await tab.texts(".best-words p:last-child"), ["No. 999999 · Class 1"]);
  assert.deepEqual(
    await tab.texts(".outcome"),
    places.map(([, number]) => `No. ${number === 1 ? 999999 : number}, Oak`),
  );
});
