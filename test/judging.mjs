#!/usr/bin/env node
// Judges a very large show in the built site, where so few makers enter that most reach the limit.
import assert from "node:assert/strict";
import { test } from "node:test";
import { setTimeout as sleep } from "node:timers/promises";
import { openSite, upTo } from "./helpers.mjs";

const [numbers, classCount] = [upTo(1000), 5];

// The judge prefers the lower number, so the best quilts are in the last class.
const classOf = (number) => classCount - ((number - 1) % classCount);
const makerOf = (number) => `Maker ${(number * number) % 13}`;

// Each class has been put in order, and nothing has been pinned.
const show = {
  schedule: {
    classes: upTo(classCount).map((id) => [id, { name: `Class ${id}` }]),
    limit: 2,
    keeping: "best",
    last_id: classCount,
  },
  entries: numbers.map((number) => [
    number,
    { number, title: "Oak", maker: makerOf(number), class: classOf(number), verdict: "held" },
  ]),
  comparisons: numbers.slice(classCount).map((loser) => (
    { contest: { class: classOf(loser) }, winner: loser - classCount, loser }
  )),
};

// No. 1 has Best of Show. Then come the firsts, the seconds and the thirds, each from the best quilt.
function expectedPlaces() {
  const counted = [makerOf(1)];
  const places = upTo(classCount).map(() => []);
  for (const place of [0, 1, 2]) {
    for (const number of numbers) {
      const placed = places[classOf(number) - 1];
      const hasRoom = counted.filter((maker) => maker === makerOf(number)).length < 2;
      if (placed.length === place && !placed.includes(number) && hasRoom) {
        placed.push(number);
        counted.push(makerOf(number));
      }
    }
  }
  return places.flatMap((placed) => [0, 1, 2].map((place) => (
    placed[place] ? `No. ${placed[place]}, Oak` : "No eligible quilt"
  )));
}

const { tab } = await openSite();

// The keys prefer the lower number, pin, or go on. They need a shorter pause than taps do.
async function nextKey() {
  if ((await tab.texts(".stage .choice")).length > 0) return { key: "ArrowLeft" };
  const ctrl = 2;
  const isOffered = (await tab.texts(".stage .primary")).includes("Pin the ribbon");
  return isOffered ? { key: "F8" } : { key: "Enter", modifiers: ctrl };
}

test("among 1,000 quilts, each maker ends with her best ribbons", async () => {
  await tab.openBackup(show);
  await tab.click("Judging");
  await tab.appears(".stage");

  let givenUp = 0;
  for (let keys = 0; !(await tab.texts(".stage a")).includes("See the awards"); keys++) {
    assert.ok(keys < 300, "the judging doesn't come to an end");
    givenUp += (await tab.texts(".stage .alert")).length;
    await tab.call("Input.dispatchKeyEvent", { type: "keyDown", ...(await nextKey()) });
    await sleep(320); // A quicker key would be taken for a double press.
  }

  assert.ok(givenUp > 0);
  await tab.click("Awards");
  await tab.appears(".best-words");
  assert.deepEqual(await tab.texts(".best-words p:last-child"), ["No. 1 · Class 5"]);
  assert.deepEqual(await tab.texts(".outcome"), expectedPlaces());
});
