# Reviews

## 8 January 2027, at 37e5cad

I read all the code, and drove the built page in desktop Chromium. I tried drags, splits, swaps,
fillings, containers, sailing, cancelling and sailing again, Undo, double clicks, two tabs, full
storage, a damaged saved book, 18 odd CSV files, edited backups, searches, another time zone, an A4
PDF, a width of 390 pixels, and books of up to 3,000 deliveries. I saw no proved rule broken, no
wrong total, and no missing reading or lapsed certificate taken for a pass.

### Bugs, worst first

Bags weigh 62.5 kg here, and all the cocoa was received before the shipping date.

**1. A large shipment that's over both of its averages can freeze the page for minutes.**
- Input: S-1 orders 98,000 bags, and limits average moisture to 7.5% and bean count to 100. It has
  1,400 deliveries, five to a lot. The odd ones are 80 bags at 7.8% and 99 beans, and the even ones
  60 bags at 7.4% and 106. Stock has 1,500 deliveries of 80 bags at 7.0% and 103. Open the page.
- Right: it answers in seconds. The contract is within the limit of 100,000 bags, and the book
  takes 0.8 MB. A shipment of 1,000 uncertified deliveries, with 1,000 in stock, took 10 seconds.
- Seen: it froze for 147 seconds on restoring the book, and for 151 on a reload. The first shipment
  is selected on opening, so the clerk can't avoid the wait. With 400 such deliveries aboard and 600
  in stock, each reload, selection of S-1 and swap took 20 seconds, where README.md gives 3 to 4 as
  the slow case for 1,000 deliveries. The readings matter: with scattered ones, that size took 3.

**2. A Delete that's left open can delete a different delivery from the one that it asked about.**
- Input: in one tab, press Delete delivery on D-01, which is WB-1 with 100 bags. Leave the question
  open. In a second tab, restore a backup whose D-01 is another waybill, with 30 bags. Go back to
  the first tab, and press Delete.
- Right: a refusal, as Edit gives when another tab has changed its delivery. The clerk agreed to
  take out WB-1's 100 bags, and nothing else.
- Seen: the question still said “That takes 100 bags out of the book”, and the other delivery's 30
  bags were deleted with no warning. Undo brings them back, but only in the first tab.

**3. A plan falls short though 20 swaps would meet the contract.**
- Input: S-1 orders 1,600 Fairtrade bags. Its one lot has 20 uncertified deliveries: fourteen of 100
  bags, and then 50, 40, 30, 30, 30 and 20. Stock has sixteen Fairtrade deliveries of 100 bags.
- Right: “20 swaps with stock would meet the contract”. README.md promises that whenever faultless
  stock could replace the cargo in 20 swaps. It can: the fourteen go one for one, 50, 30 and 20 for
  the fifteenth, and 40, 30 and 30 for the sixteenth.
- Seen: “20 swaps with stock would help, but not meet the contract.” The harm is small, since a
  second plan of one swap then meets it, but the clerk may give up first.

### For the owner to decide

I saw each of these. They look deliberate, or README.md allows them, but they could hurt.

- **Should Undo take back a sailing without a word?** Sail S-1, download its list, close it and
  press Ctrl+Z. The list goes, with no question and no “Cancelled” copy. Change a container and sail
  again, and there's a second, different “Issue 1”, with the same date and file name as the one
  that the buyer has.
- **Should a backup with a false grade or region on an issued list be refused?** One that was edited
  by hand is restored, and prints “Mouldy beans 9.00%” above “True of every bag: Volta region,
  Grade I”, for cocoa from Tepa. Sailed does flag it. README.md said that any list which no sailing
  would have made is refused.
- **Should withdrawing a certificate that's printed in a row be flagged?** If only D-01 is Organic,
  and its certificate is removed after sailing, the list still shows it as valid. The shipment's
  page has the correction, but there's no “Warn the buyer”, since it wasn't claimed of every bag.
- **Should a draft's CSV file say so inside?** Only its name has DRAFT. Once it's renamed or pasted
  elsewhere, a list that breaks its contract looks like any provisional one.
- **Is it all right for a filling to find nothing, when the stock would fill the whole order?** Take
  an empty order of 200 bags, at 7.5% and 100 beans. Stock has 100 bags at 7.0% and 104, and 100 at
  8.0% and 96. The page says “No stock that suits its contract was found”, yet the two together meet
  the contract.
- **Should a district keep the capitals that were typed?** Bibiani-Anhwiaso-Bekwai is saved as
  “Bibiani-anhwiaso-bekwai”, and Ɔbuasi as “ɔbuasi”.
- **Should a sailing be refused when it can't be saved?** With storage full, the page says both “its
  packing list is issued” and “Your changes couldn't be saved on this device”. After a reload the
  shipment hasn't sailed, and its bags are free again. A backup made before the reload has the list.

README.md warns that a tab with the page from before containers drops them when it saves. In my
try, that tab couldn't save at all once the new page had been opened, and said so. Nothing was lost.
I didn't try going back to the old page, or Excel, or two saves within milliseconds.
