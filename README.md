# Cocoa Lots and Claims

A page for a clerk at a Ghanaian cocoa marketing office. It's an outline of shipments, lots and
deliveries that shows which claims of origin, grade and certification survive each grouping. It
names the deliveries that spoil a contract, suggests swaps with unassigned stock, and prints a
packing list that traces each numbered bag to its waybill.

It's written in Stet, whose pages are experimental. It has no server, and has been tried only in
Chromium.

    stet run --watch    # serves the page
    stet test           # needs Node 22.15 or later, and Chromium
    stet prove
    stet release        # writes the site to site/dist

## Using it

The first visit shows an invented sample. Press **Make 3 swaps**, and watch S-1 get its claims back.

- **Regroup** by dragging a delivery into a lot, or a lot into a shipment. **Move or split** moves
  just some of the bags, and says first which claims that would cost.
- **Select a shipment** to see its claims, its contract's terms, what spoils them and what could be
  swapped in. A short shipment can be filled from stock. **Packing list** prints or downloads.
- **Deliveries** is a table to search and sort, where you can tick stock to make a lot.
- **Files** imports deliveries from CSV, makes and restores backups, and starts an empty book.

The book is saved in the browser. Undo goes back 100 steps, until the page is reloaded or another
tab changes the book.

## Open questions

The brief leaves these open, and this is what the page does for now.

- **Is a mix of schemes certified?** No. Each scheme is its own claim, so a Fairtrade delivery and
  an Organic one make a shipment that's neither.
- **Are the grades and districts the office's own?** They weren't checked against an official
  source. Grade I allows 3% each of mouldy, slaty and otherwise defective beans, and Grade II allows
  4%, 8% and 6%. A district that isn't on the list can be typed, and then has no region.
- **Is there a tolerance on the count?** No. A contract is met by exactly the bags that it orders.
- **Is a shipment locked once it has sailed?** No. Its printed list is the record.

## The rules, and what's proved

The rules are in site/src/rules. The proofs are about calls that return, and not about what the
views draw.

**Splitting or regrouping preserves the exact number of bags.** It's proved that a delivery's parts
always add up to its count, and that no move, split, swap, packing or breaking up of a lot, or
removal of a shipment changes any delivery's count. No bag is left in a lot that has gone, and no
lot in a shipment that has gone. A move of bags is made whenever they're there and have somewhere to
go, and moves exactly that many. Which bag numbers move, that the parts' weights add up, and the
totals on the screen are only tested.

**A shipment is called certified only if every delivery has a certificate valid on the shipping
date.** It's proved that if a shipment's cargo is found certified on a day, then each delivery with
even one bag in any of its lots has that scheme's certificate for that day. The first and last days
count. It's also proved that a group in which they all have one is found certified, and an empty one
isn't. That the outline and the packing list ask about the shipping date is only tested.

**A missing reading never counts as a pass.** It's proved that no limit is met, and no grade given,
while any bag lacks a reading that it needs. With all the readings there, an average passes just
when the exact mean by weight is within the limit, and a worst value just when each reading is.
Sharing a split delivery's weight among its parts, and reading the forms and CSV files, are only
tested.

**“Meets contract” can be relied on.** It's proved that a cargo with that status has exactly the
bags ordered, and that each has the readings that the contract limits, an allowed district, and
every required certificate on the shipping date.

**A swap keeps the shipment's count, and breaks no term that was met.** That's checked on every
call, and it's proved that a refused swap changes nothing.

Naming the spoilers, and the searches for swaps and fillings, are only tested, by examples and on
generated books. The searches take the best step each time, so they can miss a combination that
would work. Page tests read back the outline, the sacks, the terms and the packing list, and try
mistakes in forms, a canceled drag, double clicks and two tabs at once. Printing to PDF was checked
by hand, and so was a book of 1,000 deliveries, in which the clicks tried took under half a second.

## Other things that you'll notice

- Moisture and bean count are averaged by weight. Highest moisture and the three defects take the
  worst value. An average is shown rounded up, so one that fails never looks as if it passes.
- A missing reading holds up only the contracts that limit it.
- A delivery is blamed for an average only while the readings taken put that over its limit.
- Certificates of bags that are in no shipment are judged on today's date.
- Unassigned stock means bags in no lot. Swaps never draw on a lot that's waiting for a shipment.
- A delivery's bags are numbered from 1, and the lowest numbers move first. Part of a delivery has
  its share of the weight, to 0.1 kg, and the whole delivery's readings.
- A waybill can be entered only once, and a count can be corrected only while its bags are together.
- A delivery or a contract has at most 100,000 bags, a bag weighs at least 1 kg, and weights and
  readings have one decimal place.
- A CSV file is taken whole or not at all.
- The packing list of a shipment that doesn't meet its contract is marked as a draft.
- If two tabs save within a few milliseconds of each other, the browser can lose one of the changes.

## Stet's parts

The page uses the starter's look, tree_view with movable, data_table, panes, undo, uploads, icons,
dialog, toasts, tabs, menus, tooltips, shortcuts and combobox. It leaves out extra/sortable, since
bags move between the levels of a tree and their order means nothing. The outline's columns are in
tree rows and not in a data_table, whose groups are one level deep. Below 900 pixels the panes give
way to one view at a time.
