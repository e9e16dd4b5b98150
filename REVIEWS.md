# Reviews

## 8 January 2027, at 37e5cad

I read all the code, and drove the built page in desktop Chromium. I tried drags, splits, swaps,
fillings, containers, sailing, cancelling and sailing again, Undo, double clicks, two tabs, full
storage, a damaged saved book, 18 odd CSV files, edited backups, searches, another time zone, an A4
PDF, a width of 390 pixels, and books of up to 3,000 deliveries. I saw no proved rule broken, no
wrong total, and no missing reading or lapsed certificate taken for a pass.

### Bugs, worst first

Bags weigh 62.5 kg here, and all the cocoa was received before the shipping date.

**1. A large shipment that's over both of its averages can freeze the page for minutes.**
- Input: S-1 orders 98,000 bags, and limits average moisture to 7.5% and bean count to 100. It has
  1,400 deliveries, five to a lot. The odd ones are 80 bags at 7.8% and 99 beans, and the even ones
  60 bags at 7.4% and 106. Stock has 1,500 deliveries of 80 bags at 7.0% and 103. Open the page.
- Right: it answers in seconds. The contract is within the limit of 100,000 bags, and the book
  takes 0.8 MB. A shipment of 1,000 uncertified deliveries, with 1,000 in stock, took 10 seconds.
- Seen: it froze for 147 seconds on restoring the book, and for 151 on a reload. The first shipment
  is selected on opening, so the clerk can't avoid the wait. With 400 such deliveries aboard and 600
  in stock, each reload, selection of S-1 and swap took 20 seconds, where README.md gives 3 to 4 as
  the slow case for 1,000 deliveries. The readings matter: with scattered ones, that size took 3.

**2. A Delete that's left open can delete a different delivery from the one that it asked about.**
- Input: in one tab, press Delete delivery on D-01, which is WB-1 with 100 bags. Leave the question
  open. In a second tab, restore a backup whose D-01 is another waybill, with 30 bags. Go back to
  the first tab, and press Delete.
- Right: a refusal, as Edit gives when another tab has changed its delivery. The clerk agreed to
  take out WB-1's 100 bags, and nothing else.
- Seen: the question still said “That takes 100 bags out of the book”, and the other delivery's 30
  bags were deleted with no warning. Undo brings them back, but only in the first tab.

**3. A plan falls short though 20 swaps would meet the contract.**
- Input: S-1 orders 1,600 Fairtrade bags. Its one lot has 20 uncertified deliveries: fourteen of 100
  bags, and then 50, 40, 30, 30, 30 and 20. Stock has sixteen Fairtrade deliveries of 100 bags.
- Right: “20 swaps with stock would meet the contract”. README.md promises that whenever faultless
  stock could replace the cargo in 20 swaps. It can: the fourteen go one for one, 50, 30 and 20 for
  the fifteenth, and 40, 30 and 30 for the sixteenth.
- Seen: “20 swaps with stock would help, but not meet the contract.” The harm is small, since a
  second plan of one swap then meets it, but the clerk may give up first.

### For the owner to decide

I saw each of these. They look deliberate, or README.md allows them, but they could hurt.

- **Should Undo take back a sailing without a word?** Sail S-1, download its list, close it and
  press Ctrl+Z. The list goes, with no question and no “Cancelled” copy. Change a container and sail
  again, and there's a second, different “Issue 1”, with the same date and file name as the one
  that the buyer has.
- **Should a backup with a false grade or region on an issued list be refused?** One that was edited
  by hand is restored, and prints “Mouldy beans 9.00%” above “True of every bag: Volta region,
  Grade I”, for cocoa from Tepa. Sailed does flag it. README.md said that any list which no sailing
  would have made is refused.
- **Should withdrawing a certificate that's printed in a row be flagged?** If only D-01 is Organic,
  and its certificate is removed after sailing, the list still shows it as valid. The shipment's
  page has the correction, but there's no “Warn the buyer”, since it wasn't claimed of every bag.
- **Should a draft's CSV file say so inside?** Only its name has DRAFT. Once it's renamed or pasted
  elsewhere, a list that breaks its contract looks like any provisional one.
- **Is it all right for a filling to find nothing, when the stock would fill the whole order?** Take
  an empty order of 200 bags, at 7.5% and 100 beans. Stock has 100 bags at 7.0% and 104, and 100 at
  8.0% and 96. The page says “No stock that suits its contract was found”, yet the two together meet
  the contract.
- **Should a district keep the capitals that were typed?** Bibiani-Anhwiaso-Bekwai is saved as
  “Bibiani-anhwiaso-bekwai”, and Ɔbuasi as “ɔbuasi”.
- **Should a sailing be refused when it can't be saved?** With storage full, the page says both “its
  packing list is issued” and “Your changes couldn't be saved on this device”. After a reload the
  shipment hasn't sailed, and its bags are free again. A backup made before the reload has the list.

README.md warns that a tab with the page from before containers drops them when it saves. In my
try, that tab couldn't save at all once the new page had been opened, and said so. Nothing was lost.
I didn't try going back to the old page, or Excel, or two saves within milliseconds.

## 8 January 2027, a second review, at 0116b5d

I read the rules and the views, and drove the built page in desktop Chromium, where the first review
hadn't looked. I tried books up to the 5 MB limit, a failed save beside a second tab, a large damaged
book, a killed browser, the Back button, and a page left open past midnight. I also tried moves by
keyboard, Ctrl+Z inside dialogs, the districts field, the years 0 to 9999, control characters, a
backup with a byte-order mark, printing in dark mode and over several pages, and widths of 320 and
360 pixels. Importing 2,000 rows, or filling 100,000 bags, took 2 seconds at most.

On 120 random books I pressed every swap, plan and filling that was offered, 549 in all. Each lost
just the claims that it named, and broke no term that was met. Each swap's “Mends”, and each plan's
“would meet the contract”, was right. I didn't retry the first review's bugs, whose code hasn't
changed. Nor did I try Excel, a real phone or another browser.

### Bugs, worst first

Both need a large book, which an office will come to have, since lists are kept for good. Here a
delivery is 80 bags with five readings and one certificate, and a sailed shipment has ten of them.

**1. After a save has failed, Undo erases a sailing that another tab has saved.**
- Input: a book of 601 sailed shipments, which leaves about 9 KB of storage. S-602 has 60 deliveries
  and S-603 has two, and both meet their contracts. Open two tabs. In the first, sail S-602, and the
  page says “Your changes couldn't be saved on this device”. In the second, sail S-603, which fits
  and is saved. Go back to the first, and press Undo to take back the step that failed.
- Right: S-603's list stays. README.md says that Undo goes back only until another tab changes the
  book. The two saves were seconds apart, so the limit on saving at once doesn't cover this.
- Seen: the first tab went on showing S-603 as not sailed, and Undo stayed on. Pressing it cleared
  the warning, and took the saved lists from 602 to 601. S-603's list was gone from both tabs, even
  after a reload, and its 160 bags were unlocked. Neither tab said so. A small book with storage
  nearly full did the same, after a CSV import that didn't fit.

**2. A damaged book that takes over half the storage can't be replaced, so nothing can be saved.**
- Input: a book of 350 sailed shipments, which takes 3.0 MB, and a good backup of it. Cut the last
  nine characters off the saved book, and reload. Restore the backup, and press Replace.
- Right: the backup is saved and the warning goes, as happens with 300 shipments, or 2.6 MB. The
  warning itself says to restore a backup, the clerk has agreed, and this book fitted before.
- Seen: the book appears, but the warning stays, with “Your changes couldn't be saved on this
  device”. A reload brings back the sample. Start an empty book fails in the same way, and so does
  restoring again after that. I found no way out from within the page.
- A smaller book is replaced, but the room that it took isn't given back. After the same steps with
  200 shipments, or 1.7 MB, a book of 450, or 3.9 MB, couldn't be saved. It is in a fresh browser.

### For the owner to decide

- **Should every printed page say which list it is, and that it's cancelled?** With 20 deliveries,
  the list takes two A4 pages. The second has the containers, seals, total, claims and signatures,
  but no shipment, issue number or “Cancelled”. By itself, it passes for part of a good list.
- **Should Enter in an empty “Allowed districts” add Agona?** Click the field and press Enter, or
  type “Offinso,” and press Enter. Agona is added, as the first on the list, though Enter after a
  finished name saves the form. It shows before Save, but if it's missed, Agona cocoa “Meets
  contract”.
- **Should a CSV cell with a line break in it be refused?** In a file that's typed by hand, give two
  neighbouring rows a bare `"` as their society, for “ditto”. They're read as one delivery, with the
  first's waybill and the second's bags and readings. My three rows, of 250 bags, came in as two
  deliveries of 200 in all, and sailed. That's a correct reading of CSV, but a row is lost.
- **Should a CSV file be refused for a year such as 0027?** The form refuses it as a certificate's
  start. A file with 0027-03-01, for 2027, is taken, and the certificate counts as valid in January.
- **Should Sailed put an exact match first?** Among 100 lists, “WB-7” found 14, and the rows don't
  show which has that waybill. A vessel's name that ends in “Star 3” found all 100, though only 14
  were on it. The others were on Star 0 to Star 6, and had a 3 in a waybill.
- **Do you need phones that are 320 pixels wide?** There the outline cuts every shipment's name to
  “S-…”. At 360 pixels, the sample's can be told apart.
