#!/usr/bin/env node
// Prints packing lists to PDF, and reads each page.
import assert from "node:assert/strict";
import { sailedBook } from "./support/books.mjs";
import { withPage } from "./support/page.mjs";
import { pagesOf } from "./support/pdf.mjs";

const marks = ["Issue1", "Issue2", "Provisional", "Cancelled", "DRAFT", "Sample"];

// Every page names S-1, and has just these of the marks.
async function expectMarks(page, wanted) {
  const pages = pagesOf(await page.print());
  assert(pages.length > 1);
  for (const [at, runs] of pages.entries()) {
    const text = runs.map(run => run.text).join("");
    assert(text.includes("S-1"), `page ${at + 1} doesn't name the shipment`);
    assert.deepEqual(marks.filter(mark => text.includes(mark)), wanted);
  }

  await page.press("Close");
}

async function order(page, bags) {
  await page.press("Edit contract");
  await page.type("Bags ordered", bags);
  await page.press("Save");
}

await withPage(async page => {
  await page.open(JSON.stringify(sailedBook(1, 20)));
  await page.click("[role=tab]", "Sailed");
  for (const name of ["S-1 Amstel", "Cancel sailing"]) await page.press(name);
  await page.type("Reason", "Wrong seal");
  await page.press("Cancel the sailing");
  await page.click("[role=tab]", "Sailed");
  await page.press("Issue 1 of S-1");
  await expectMarks(page, ["Issue1", "Cancelled"]);

  await page.click("[role=tab]", "Outline");
  await page.press("Packing list");
  await expectMarks(page, ["Provisional"]);
  await order(page, "1601");
  await page.press("Packing list");
  await expectMarks(page, ["Provisional", "DRAFT"]);

  await order(page, "1600");
  await page.press("Mark as sailed");
  await page.type("Vessel", "Volta Star");
  await page.type("Bill of lading number", "BL-78");
  await page.type("Day it left", "2027-01-05");
  for (const name of ["Issue the packing list", "Packing list"]) await page.press(name);
  await expectMarks(page, ["Issue2"]);
});
