#!/usr/bin/env node
// Replaces damaged books of several megabytes, within the browser's own limit.
import assert from "node:assert/strict";
import { sailedBook } from "./support/books.mjs";
import { withPage } from "./support/page.mjs";

const backup = shipments => JSON.stringify(sailedBook(shipments));

async function damage(page, shipments) {
  const cut = backup(shipments).slice(0, -9);
  await page.open(cut);
  assert(await warns(page));
  return cut;
}

async function warns(page) {
  return (await page.texts(".notice")).some(text => text.includes("couldn't be read"));
}

async function restore(page, shipments) {
  await page.press("Files");
  await page.chooseFile(".backup input", backup(shipments));
  await page.press("Replace");
}

async function expectSaved(page, lists, bags) {
  assert(!await warns(page), "the warning should have gone");
  await page.reload();
  assert(!await warns(page), "the warning came back");
  assert.equal(JSON.parse(await page.savedText()).issues.length, lists);
  assert.deepEqual(await page.texts(".tally"), [`${bags} 0 in shipments, 0 waiting, 0 in stock`]);
}

await withPage(async page => {
  await damage(page, 350);
  await restore(page, 350);
  await expectSaved(page, 350, "280,000 bags: 280,000 sailed,");
});

await withPage(async page => {
  await damage(page, 350);
  for (const name of ["Files", "Start an empty book", "Replace"]) await page.press(name);
  await expectSaved(page, 0, "0 bags:");
});

await withPage(async page => {
  const cut = await damage(page, 200);
  await restore(page, 700);
  assert.match((await page.texts(".problem")).join(), /couldn't be saved/);
  assert(await warns(page));
  await page.reload();
  assert(await warns(page) && await page.savedText() === cut);
  await restore(page, 200);
  assert(!await warns(page));
  await restore(page, 450);
  await expectSaved(page, 450, "360,000 bags: 360,000 sailed,");
});
