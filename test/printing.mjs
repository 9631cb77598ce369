#!/usr/bin/env node
// Prints a large show from the built site, and reads each sheet back. A page test has the print
// styles too, but doesn't split the page into sheets.
import assert from "node:assert/strict";
import { test } from "node:test";
import { openSite, upTo } from "./helpers.mjs";
import { sheetsOf } from "./pdf.mjs";

const papers = {
  Letter: { paperWidth: 8.5, paperHeight: 11 },
  A4: { paperWidth: 8.27, paperHeight: 11.69 },
};

const titleOf = (number) => `Stars ${number} over Cedar Lake`;
const makerOf = (number) => `Maker ${number} Yoder`;
const commentOn = (number) => `Quilt ${number} has strong light and dark halves, and very even hand stitches.`;

// The backup of a finished show with 12 classes. The first three quilts in each are held and placed,
// except that the judge withheld the last class's third place.
function finishedShow(classSize = 4) {
  const numberOf = (classId, rank) => 1000 + classId * 100 + rank;
  const inEachClass = (count, make) =>
    upTo(12).flatMap((id) => upTo(count).map((rank) => make(id, rank, numberOf(id, rank))));
  const places = inEachClass(3, (id, rank, number) => [{ place: [id, rank] }, number]);
  return {
    title: "Cedar Valley Quilt Show",
    judge: "Marian Holloway",
    schedule: {
      classes: upTo(12).map((id) => [id, { name: `Class ${id} Quilts` }]),
      conditions: [[13, "Hand quilted"]],
      specials: [[14, { name: "Best Hand Quilting", conditions: [13] }]],
      last_id: 14,
    },
    entries: inEachClass(classSize, (id, rank, number) => [number, {
      number,
      title: titleOf(number),
      maker: makerOf(number),
      class: id,
      conditions: number === 1101 ? [13] : [],
      verdict: rank <= 3 ? "held" : "released",
      critique: { marks: [["piecing", "good"]], comment: commentOn(number) },
    }]),
    winners: [...places.slice(0, -1), ["best_of_show", 1101], [{ special: 14 }, 1101]],
    withheld: [{ place: [12, 3] }],
    comparisons: [
      ...inEachClass(2, (id, _, winner) => ({ contest: { class: id }, winner, loser: winner + 1 })),
      ...upTo(11).map((id) => ({ contest: "best_of_show", winner: 1101, loser: numberOf(id + 1, 1) })),
    ],
  };
}

const { tab } = await openSite();

// Opens the show as a backup, and presses the button that prints one of its screens.
async function askToPrint(show, screen, button) {
  await tab.openBackup(show);
  await tab.run(() => {
    window.wasAskedToPrint = false;
    window.print = () => (window.wasAskedToPrint = true);
  });
  for (const label of [screen, button]) await tab.click(label);
  await tab.until(() => window.wasAskedToPrint);
}

async function printOn(paper) {
  const { data } = await tab.call("Page.printToPDF", paper);
  return sheetsOf(Buffer.from(data, "base64"));
}

const timesOn = (sheet, words) =>
  sheet.toLowerCase().split(words.toLowerCase().replace(/\s/g, "")).length - 1;

// Returns the sheet that has these words, which have to be printed just once.
function sheetWith(sheets, words) {
  assert.equal(timesOn(sheets.join("|"), words), 1, `"${words}" should be printed once`);
  return sheets.findIndex((sheet) => timesOn(sheet, words) === 1);
}

// Checks that each card is whole and on one sheet, and returns those sheets.
function sheetsOfCards(sheets, show) {
  const found = show.entries.map(([number, { class: id, title, maker, critique }]) => {
    const top = sheetWith(sheets, `No. ${number} · Class ${id} Quilts ${title} ${maker}`);
    const bottom = sheetWith(sheets, `${critique.comment} ${show.title} ${show.judge}, judge`);
    assert.equal(top, bottom, `card ${number} is cut in two`);
    return top;
  });
  assert.equal(new Set(found).size, sheets.length, "a sheet has no card");
  assert.equal(timesOn(sheets.join("|"), "Piecing ○ Excellent ● Good ○ Needs work"), found.length);
  return found;
}

async function printsFourToASheet(show, paper) {
  await askToPrint(show, "Cards", "Print the cards");
  const found = sheetsOfCards(await printOn(paper), show);
  assert.deepEqual(found, show.entries.map((_, index) => Math.floor(index / 4)));
}

test("300 cards take 75 sheets", () => printsFourToASheet(finishedShow(25), papers.Letter));

for (const [name, paper] of Object.entries(papers)) {
  test(`each card is printed once, four to a sheet of ${name}`, () =>
    printsFourToASheet(finishedShow(), paper));

  test(`a long comment doesn't cut a card across two sheets of ${name}`, async () => {
    const show = { ...finishedShow(), winners: [], comparisons: [] };
    show.entries.length = 12;
    for (const index of [2, 9]) show.entries[index][1].critique.comment += " Lovely work.".repeat(50);
    await askToPrint(show, "Cards", "Print the cards");
    sheetsOfCards(await printOn(paper), show);
  });

  test(`each class's awards are printed together on a sheet of ${name}`, async () => {
    await askToPrint(finishedShow(), "Awards", "Print the awards");
    const sheets = await printOn(paper);
    const winner = (number) => `No. ${number}, ${titleOf(number)} ${makerOf(number)}`;
    const found = upTo(12).map((id) => {
      const [first, second, third] = upTo(3).map((rank) => winner(1000 + id * 100 + rank));
      return sheetWith(sheets, `Class ${id} Quilts
        1st First place ${first}
        2nd Second place ${second}
        ${id === 12 ? "Third place Withheld by the judge" : `3rd Third place ${third}`}`);
    });
    found.push(sheetWith(sheets, `Best Hand Quilting ${winner(1101)}`));
    assert.equal(new Set(found).size, sheets.length, "a sheet has no award");
    assert.equal(sheetWith(sheets, "37 ribbons awarded · 1 withheld · Judged by Marian Holloway"), 0);
    assert.equal(sheetWith(sheets, `Best of Show ${titleOf(1101)} by ${makerOf(1101)}`), 0);
  });
}

test("a device in dark mode prints in the same ink as any other", async () => {
  await askToPrint(finishedShow(), "Cards", "Print the cards");
  const inks = {};
  for (const value of ["dark", "light"]) {
    const features = [{ name: "prefers-color-scheme", value }];
    await tab.call("Emulation.setEmulatedMedia", { media: "print", features });
    inks[value] = await tab.run(() => {
      const parts = [...document.querySelectorAll(".cards :is(h2, p, dd)")];
      return [...new Set(parts.map((part) => getComputedStyle(part).color))];
    });
  }
  assert.deepEqual(inks.dark, inks.light);
});
