#!/usr/bin/env node
// Prints packing lists to PDF, and reads each page.
import assert from "node:assert/strict";
import { numbered, sailedBook } from "./support/books.mjs";
import { withPage } from "./support/page.mjs";
import { pagesOf } from "./support/pdf.mjs";

const marks = ["Issue1", "Issue2", "Provisional", "Cancelled", "DRAFT", "Sample"];

// Every page names S-1, and has just these of the marks.
async function expectMarks(page, wanted) {
  const pages = pagesOf(await page.print());
  assert(pages.length > 1);
  for (const [at, runs] of pages.entries()) {
    const text = runs.map(run => run.text).join("");
    assert(text.includes("S-1"), `page ${at + 1} doesn't name the shipment`);
    assert.deepEqual(marks.filter(mark => text.includes(mark)), wanted);
  }

  await page.press("Close");
}

async function order(page, bags) {
  await page.press("Edit contract");
  await page.type("Bags ordered", bags);
  await page.press("Save");
}

await withPage(async page => {
  await page.open(JSON.stringify(sailedBook(1, 20)));
  await page.click("[role=tab]", "Sailed");
  for (const name of ["S-1 Amstel", "Cancel sailing"]) await page.press(name);
  await page.type("Reason", "Wrong seal");
  await page.press("Cancel the sailing");
  await page.click("[role=tab]", "Sailed");
  await page.press("Issue 1 of S-1");
  await expectMarks(page, ["Issue1", "Cancelled"]);

  await page.click("[role=tab]", "Outline");
  await page.press("Packing list");
  await expectMarks(page, ["Provisional"]);
  await order(page, "1601");
  await page.press("Packing list");
  await expectMarks(page, ["Provisional", "DRAFT"]);

  await order(page, "1600");
  await page.press("Mark as sailed");
  await page.type("Vessel", "Volta Star");
  await page.type("Bill of lading number", "BL-78");
  await page.type("Day it left", "2027-01-05");
  for (const name of ["Issue the packing list", "Packing list"]) await page.press(name);
  await expectMarks(page, ["Issue2"]);
});

// Each kind of list, how to make it of a sailed book, and the line that heads all of its pages.
const cancel = book => book.issues[0].cancelled = { day: "2027-01-08", reason: "Wet. ".repeat(300) };
const kinds = [
  [book => book, "Issue 1"],
  [book => delete book.issues[0].stowage, "Issue 1"], // It's from before lots had containers.
  [cancel, "Issue 1 · Cancelled"],
  [book => { cancel(book); book.is_sample = true; }, "Issue 1 · Sample · Cancelled"],
  [book => book.issues = [], "Provisional"],
  [book => {
    Object.assign(book, { issues: [], is_sample: true });
    book.shipments[0][1].contract.bags += 1;
  }, "Provisional · Sample · DRAFT"],
];

const papers = [
  {},
  { paperWidth: 8.5, paperHeight: 11, landscape: true },
  { marginTop: 0, marginBottom: 0, marginLeft: 0, marginRight: 0 },
];

function expectWhole(pages, heading, deliveries) {
  for (const [at, [first, next]] of pages.entries()) {
    assert.equal(first?.text, `Packing list S-1 · ${heading}`.replaceAll(" ", ""), `page ${at + 1}`);
    assert(next, `page ${at + 1} has only its heading`);
    assert(first.height - next.height > next.size, `page ${at + 1}'s heading covers something`);
  }

  const texts = pages.flat().map(run => run.text);
  assert.deepEqual(texts.filter(text => /^WB-/.test(text)), numbered(deliveries, id => `WB-${id}`));
  assert(texts.includes("Checkedby"));
}

// As the deliveries go from 1 to 24, the first page ends at a different place on the list.
await withPage(async page => {
  const lists = numbered(24, count => [count, kinds[count % kinds.length], [{}]]);
  for (const kind of kinds) lists.push([70, kind, papers]);
  for (const [deliveries, [alter, heading], tried] of lists) {
    const book = sailedBook(1, deliveries);
    alter(book);
    await page.open(JSON.stringify(book));
    if (book.issues.length > 0) await page.click("[role=tab]", "Sailed");
    await page.press(book.issues.length > 0 ? "Issue 1 of S-1" : "Packing list");
    for (const paper of tried) expectWhole(pagesOf(await page.print(paper)), heading, deliveries);
  }
});
