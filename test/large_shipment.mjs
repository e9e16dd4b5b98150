#!/usr/bin/env node
// Times the page on large shipments that break their contracts.
import assert from "node:assert/strict";
import { loadedBook, numbered } from "./support/books.mjs";
import { withPage } from "./support/page.mjs";

const averages = { limits: [["moisture", 7.5], ["bean_count", 100]] };

// No stock can replace the damp deliveries without putting the bean count further over.
function overBothAverages(aboard, stock) {
  const damp = { bags: 80, moisture: 7.8, beans: 99 }, small = { bags: 60, moisture: 7.4, beans: 106 };
  return loadedBook(
    averages,
    numbered(aboard, id => id % 2 ? damp : small),
    numbered(stock, () => ({ moisture: 7, beans: 103 })),
  );
}

// The gate gives this a development build, perhaps on a slow machine, so it allows twice the aim.
async function within(page, aim, what, step) {
  const seconds = await page.secondsOf(step);
  console.log(`${what}: ${seconds.toFixed(1)} s`);
  assert(seconds <= 2 * aim, `${what} should take about ${aim} s`);
}

for (const [aboard, stock, seconds] of [[400, 600, 3], [1400, 1500, 10]]) {
  await withPage(async page => {
    await page.store(JSON.stringify(overBothAverages(aboard, stock)));
    await within(page, seconds, `opening ${aboard} deliveries`, () => page.reload());
    assert.deepEqual(await page.texts(".details header .badge"), ["Breaks contract"]);
    const [terms] = await page.texts(".terms");
    assert.match(terms, /Average moisture.* 7\.63% Fail Bean count.* 102\.00 per 100 g Fail/);
    assert.deepEqual(
      await page.texts(".spoiler h4 button"),
      numbered(aboard, id => `D-${String(id).padStart(2, "0")} Nkabom`),
    );

    await page.click("[data-line=lot-1] .title");
    await within(page, seconds, "selecting", () => page.click("[data-line=shipment-1] .title"));
    for (const button of [".offer button", ".plan button"]) {
      const before = await page.savedText();
      await within(page, seconds, `pressing ${button}`, () => page.click(button));
      assert(await page.savedText() !== before);
    }
  });
}

// Whatever spoils it, and whether all, some or none of the stock helps, a book of the same size is
// as quick. An average that's only just over makes each try search for the fewest bags.
const cargoes = {
  damp: () => ({ moisture: 8 }),
  "damp or small": id => id % 2 ? { moisture: 7.8, beans: 99 } : { bags: 60, moisture: 7.4, beans: 106 },
  "only just over": id => id % 2 ? { moisture: 7.6, beans: 99 } : { moisture: 7.4, beans: id > 2 ? 101 : 102 },
  "uncertified and dry": id => ({ scheme: "organic", moisture: id > 20 ? 7 : 9 }),
};

const stocks = {
  good: () => ({}),
  "dry but small": () => ({ beans: 103 }),
  scattered: id => ({ bags: 50 + id % 31, moisture: (68 + id % 13) / 10, beans: 96 + id % 11 }),
};

await withPage(async page => {
  for (const [cargo, aboard] of Object.entries(cargoes)) {
    for (const [stock, spare] of Object.entries(stocks)) {
      const terms = { ...averages, schemes: ["fairtrade"] };
      await page.store(JSON.stringify(loadedBook(terms, numbered(400, aboard), numbered(600, spare))));
      await within(page, 3, `opening ${cargo} cargo, with ${stock} stock`, () => page.reload());
    }
  }
});
