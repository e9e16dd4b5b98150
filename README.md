# Cocoa Lots and Claims

This page is for a clerk at a Ghanaian cocoa marketing office, who groups deliveries into lots, and
lots into shipments. It shows which claims of origin, grade and certification survive each grouping.
It names the deliveries that spoil a contract, suggests swaps with unassigned stock, and prints a
packing list that traces each numbered bag to its waybill.

To start it, run this in the project's folder, and open the address that it prints. You need Stet,
whose pages are experimental, and Node 22.15 or later.

    stet run --watch

The page has no server. All that you enter is called the *book*, and is saved in your browser. The
first visit shows an invented sample, where you can press **Make 3 swaps** and watch S-1 get its
claims back.

## From deliveries to a packing list

This example begins from the sample, and works on any day from 4 January 2027 on. Save this text as
deliveries.csv:

```csv
waybill,society,district,received,bags,net_kg,moisture,bean_count,mouldy,slaty,other_defects,fairtrade_number,fairtrade_from,fairtrade_until
WB-1,Nkabom,Tepa,2026-12-01,80,5000,7.1,95,1,1,1,GH-101,2026-01-01,2027-06-30
WB-2,Adom,Tepa,2026-12-02,80,5010,7.3,97,1,2,1,GH-102,2026-01-01,2026-12-31
WB-3,Ahoto,Tepa,2026-12-03,100,6250,7.0,96,2,1,1,GH-103,2026-01-01,2027-06-30
```

1. **Import the deliveries.** Press **Files**, and drop the file there. The page asks “Start an
   empty book?”, so press **Start my own book**. It says “Added 3 deliveries to stock.” They're now
   D-01, D-02 and D-03.
2. **Open a shipment.** Press **New shipment**. Enter Amstel Cacao as the buyer, AC-1 as the
   contract number, Amsterdam as the destination, 20 December 2026 as the shipping date, and 160
   bags. Leave the limits as they are, tick Fairtrade, and press **Save**. The page says “This
   shipment is 160 bags short.” and “Stock can supply 160 bags, from D-01, D-02.”
3. **Fill it.** Press **Add them as a lot**. The page says “Made Lot 1 from 160 bags.”, and S-1 is
   marked “Meets contract”.
4. **See what spoils it.** The ship is delayed, so press **Edit contract**, change the shipping date
   to 4 January 2027, and save. S-1 is now marked “Breaks contract”. The page names D-02 Adom, and
   says “Its Fairtrade certificate ends on 31 Dec 2026, before the shipping date.”
5. **Mend it.** Under “1 swap with stock would meet the contract.” the page offers “80 bags of D-02
   for D-03”. Press **Make 1 swap**. It says “Swapped 80 bags with stock.”, and S-1 is marked “Meets
   contract” again.
6. **Issue its packing list.** Press **Mark as sailed**. Enter Volta Star as the vessel, BL-77 as
   the bill of lading number and 4 January 2027 as the day it left, and press **Issue the packing
   list**. The page says “S-1 has sailed, and its packing list is issued.”
7. **Send the list.** Press **Packing list**. It has bags 1–80 of WB-1 and of WB-3, and says “Total:
   160 bags · 10,000.0 kg” and “True of every bag: Tepa district, Ashanti region, Grade I, Fairtrade
   certified.” Press **Print**, or **Download CSV** to get packing-list-S-1-issue-1.csv.

## The rules that must always hold

A *part* is those bags of one delivery that are in one place, and a shipment's *cargo* is the parts
in its lots. *Stock* is the bags that are in no lot. A sailing and its list *stand* until they're
cancelled.

What's *proved* holds for every input, though a proof doesn't say that an answer comes quickly, or
at all. What's *only tested* holds for the cases that were tried. These things are only tested,
whichever rule they touch:

- What's drawn, what each button or drag does, saving and Undo are only tested, except where the
  last two rules say otherwise.
- A packing list's rows, lot totals and claims are proved for the cargo and day that they're given.
  It's only tested that the paper and the CSV file give them the right ones, and leave nothing out.
- It's only tested which reading each limit is on, and whether it takes the average or the worst.

### Bags and weights

**Splitting or regrouping preserves the exact number of bags, and moves only those that it names.**
- It's proved that a delivery's parts always add up to its count, which no move, swap, making or
  breaking up of a lot, or removal of a shipment changes. No bag is left in a lot that has gone, and
  no lot in a shipment that has gone.
- It's proved that each regrouping moves exactly as many bags of each delivery as it says, and
  leaves other deliveries untouched. Every other lot keeps its shipment and its numbered bags,
  though for a swap that's proved only outside its shipment. A move to stock or to another lot is
  accepted whenever the bags are there and neither place has sailed.
- It's only tested that the lowest numbers move first, that a good drag, swap or new lot is
  accepted, that a refused move leaves no empty lot, and that the outline's totals are right.

**A split loses no weight.**
- It's proved that the parts' weights add up to exactly the delivery's. Each part gets its share by
  bag count, to within 0.1 kg for each unbroken run of bag numbers in it.
- The weights in the preview of a swap or a filling are only tested.

### Claims and contracts

**A shipment is judged on exactly the bags that the book has in its lots.**
- It's proved that its cargo has each part in those lots once, with its delivery's record and its
  true count, weight and bag numbers, and nothing else. Its line in the outline has that cargo and
  the shipping date.
- It's only tested that the other lines have the right bags, and that only what has sailed is left
  out.

**A shipment is called certified only if every delivery has a certificate valid on the shipping
date.**
- It's proved that a group is certified just when it has some bags, and each has that scheme's
  certificate for the day. The first and last days count, and a certificate with no number never
  does.

**“True of every bag” is true of every bag.**
- It's proved that a claim of district, region, grade or certification survives just when the group
  has bags and every one qualifies. The claims that are picked for a packing list are all of those,
  except Grade II beside Grade I. A warning about adding bags to a group names just the claims that
  the group would lose.
- The districts' regions, the wording, the group that a move's warning is about, and what a swap is
  said to cost are only tested.

**A missing reading never counts as a pass.** A moisture or bean count of 0 counts as missing, but a
defect of 0 is a reading.
- It's proved that no limit is met, and no grade given, while any bag lacks a reading that it needs.
  With all the readings there, an average passes just when the exact mean by weight is within the
  limit, and a worst value just when each reading is. Rounding never disguises a pass or a fail. A
  blank stays missing, and no delivery has a moisture or bean count of 0.
- It's only tested that each field or CSV column is read as the right figure, and that a backup or a
  saved book with such a 0 still opens.

**“Meets contract” can be relied on.**
- It's proved that a shipment has that status just when the bags in its lots are exactly as many as
  were ordered, are within every limit, come from allowed districts, were received by the shipping
  date, and have every required certificate on that date. “Pass” beside a term is true, even while
  another term fails.
- It's only tested which other status it gets, and that a contract has the terms that were typed.

**The deliveries that spoil a contract are named.**
- It's proved that a part is named just when it lacks a reading or a certificate that the contract
  needs, is from a district that's ruled out, was received after the shipping date, or is over a
  limit. For an average, that's only while the readings taken put the average over too.
- The reasons, and the outline's marks, are only tested.

**A swap keeps the shipment's count, and breaks no term that was met.**
- This is checked on every swap, and one that would break it is refused. It's proved that a refused
  swap changes nothing.

**Cocoa that's received after the shipping date is never offered for that shipment.** The clerk can
still move it there by hand.
- It's proved that the stock which the searches are given has none. It's only tested that they offer
  nothing else.

### Packing lists and sailings

**The packing list traces each bag, and its lot totals add up.**
- It's proved that each numbered bag in the shipment is in exactly one row, and no other bag is in
  any. A row has its part's lot, waybill, society, district, count, weight and moisture.
- It's proved that the Lots table has one line for each lot with bags, lowest number first. A line
  has the bags and weight of that lot's parts, and the lines add up to the cargo's.
- Writing numbers out, as in “1–3, 7”, is only tested. So are a row's delivery code and
  certificates, and the container and seal that a line or a CSV row shows.

**Every printed page says which list it belongs to, and whether that's cancelled.** Its head has the
shipment, the issue number or “Provisional”, and any mark that the first page has. Older lists have
this head too.
- It's only tested, by printing each kind of list to PDF, that every page has the head, and that no
  row is covered or lost.

**A shipment sails only if it meets its contract on the day it left.**
- It's proved that it sails only if it hasn't already, that day isn't after today, its bags meet the
  contract on that day, and neither it nor its deliveries break the forms' rules, below. A refusal
  changes nothing. Its list has that day, the vessel, the bill of lading and the next issue number,
  and each claim on it is true of every bag when it's issued.
- It's only tested that it does sail when all that holds, that a blank vessel, bill or day is
  refused, which terms a refusal names, and that the page gives today's date.

**Short of Undo or replacing the whole book, an issued list never changes or disappears.**
- It's proved that no change to the book alters or removes the record of a list. Sailing adds one.
  Cancelling only marks the list that was asked for, once, and leaves the rest of the book as it is.
- It's only tested that every reprint and CSV file of a list is the same, however old, that it lasts
  through a reload and a backup, and that Sailed shows and finds it.

**While a sailing stands, its bags are exactly those on its list, and none is offered or shipped
again.** The shipment can't be edited or deleted, and no bag or lot can leave or join it. A delivery
with sailed bags can't be deleted, and its waybill, count and weight are fixed.
- It's proved that a new list has each numbered bag of its shipment once, and no other, as does each
  standing list of a backup that's accepted. No change to the book then breaks those locks. So none
  of those bags is in stock, or on another shipment's standing list.
- Each standing list is also checked whenever the book is opened or changed. A book that was edited
  by hand to differ from one opens with a notice.
- The places on offer, the name in a refusal, correcting other facts, unlocking by cancelling, and
  accepting a backup with sailings are only tested.

**A correction that matters to a buyer is flagged.**
- It's proved that a standing list is flagged just when its bags, as corrected, break the contract
  or something that it calls “True of every bag”. Comparing a delivery as issued and as now finds
  just the correctable facts that differ.
- It's only tested that each delivery is compared, how that's worded, and which names a flag gives.

**Entering a container or a seal moves no bag, and changes no other lot.**
- It's proved that the book takes the numbers just when the lot is there and hasn't sailed, and that
  nothing else changes. No other change alters the numbers of a lot that remains, and a new lot has
  neither. A new list records its lots' numbers, which can't change while the sailing stands. A
  backup is accepted only if its sailed lots have the numbers on their lists.
- It's only tested that they affect no status or claim, and last through a reload and a backup, and
  what Undo or another tab does to them.

### The book

**A waybill is entered only once, and a backup is held to the forms' rules.** No waybill may look
like another, or have a space at either end. No waybill, society, district, certificate number,
buyer, contract number or destination may look blank. No percentage is over 100, a delivery's bags
average from 50 to 75 kg inclusive, and no certificate ends before it starts.
- It's proved that a backup is accepted only if it keeps those rules. One that can be read, keeps
  them and has no issued lists is always accepted. What a form reads keeps them, and the book
  refuses a repeated waybill. No CSV file or regrouping breaks them in a book that keeps them.
  Correcting a delivery takes it out of no lot.
- It's proved that a refused CSV file adds nothing. One that's taken changes nothing that was there,
  and adds as many deliveries as it reports.
- The same rules are checked whenever the book is opened or changed.
- It's only tested that no row of a CSV file is skipped, that a backup reads back as the book that
  it was made from, that the forms accept good entries, and that a backup is refused for a list's
  missing vessel, wrong number or false certificate claim. Which texts look the same or blank is
  only tested too. That ignores case, the kind and length of a space, and characters that don't
  show, but not punctuation. So WB-1, WB 1 and WB1 are three waybills.

**Invented stock never joins the clerk's own deliveries and contracts.**
- It's proved that the sample is marked, and that no move, swap or new lot takes the mark off. A
  marked book refuses every new delivery, new shipment and CSV file.
- It's only tested that the mark lasts through an edit, a deletion, a reload and a backup, and that
  the page shows it and asks before it leaves the sample.

**A saved book that can't be read is lost only when the clerk has agreed, and its replacement is
saved.**
- It's proved that the step which replaces it is taken only after the clerk has answered yes to a
  question.
- It's only tested what that question says, that nothing else saves over the book, and that the
  replacement is saved if it would fit in a fresh browser. Otherwise the unread book stays.

**The page never says that it has made a change that it couldn't save, and Undo never erases what
another tab has saved.**
- It's proved that the notice of a sailing, a swap, a new lot or an import comes only after a change
  that wasn't refused.
- The rest is only tested. A change, Undo or Redo that can't be saved is refused, with the reason
  and no other notice. The page then shows the saved book, has no new step to undo, and still hears
  other tabs. Another tab's save ends Undo and Redo.

## Other rules and limits

### Entering deliveries and contracts

- A delivery or a contract has at most 100,000 bags. Weights and readings have one decimal place,
  and a comma can only mark thousands, as in 5,012.5.
- A delivery's count can be corrected only while its bags are together.
- A district that isn't on the list can be typed, and then has no region. Its capitals aren't kept,
  so Bibiani-Anhwiaso-Bekwai becomes “Bibiani-anhwiaso-bekwai”, and Ɔbuasi “ɔbuasi”.
- With nothing typed, the list under Allowed districts begins with “Any district” or “No other
  district”, which adds none. So Enter adds a district only once the arrow keys have moved to it.
- Escape asks before it closes a form that has been changed, and Cancel doesn't. A date counts as a
  change once it's complete.
- **Files** imports one CSV file at a time, in UTF-8, and takes it whole or not at all. A column
  with no heading has to be empty.
- A CSV cell may have a line break in it. So two neighbouring rows that each have a bare `"` for
  “ditto” are read as one delivery.
- A CSV file may have a year such as 0027, which the form refuses as a certificate's start.

### Regrouping

- Drag a delivery into a lot, or a lot into a shipment. **Move or split** moves just some of the
  bags, and says first which claims that would cost.
- A delivery's bags are numbered from 1, and the lowest numbers move first. A part has the whole
  delivery's readings.
- **Deliveries** is a table to search and sort, where you can tick stock to make a lot. A search
  unticks the rows that it hides.

### Readings, grades and certificates

- Moisture and bean count are averaged by weight, and an average is shown rounded up. Highest
  moisture and the three defects take the worst value.
- A missing reading holds up only the contracts that limit it.
- Grade I allows 3% each of mouldy, slaty and otherwise defective beans, and Grade II allows 4%, 8%
  and 6%. The grades and the districts haven't been checked against an official source.
- Each scheme is its own claim, so a Fairtrade delivery and an Organic one make a shipment that's
  neither. The certificates of bags in no shipment are judged on today's date.

### Swaps and fillings

These searches are only tested, unless a line says otherwise. They draw only on stock, and never on
a lot that's waiting for a shipment.

- A swap that's offered by itself brings in better cocoa, and puts no average further over its
  limit.
- A plan has at most 20 swaps, and takes the best one each time. So it can fall short where other
  swaps would meet the contract. A second plan goes on from its end, and may then meet it.
- A very large shipment gets a shorter search, though its status, terms and spoiling deliveries are
  always complete. The search covers as many of those as 250,000 divided by the number of parts
  aboard and in stock. That's 250 with 400 aboard and 600 in stock. It's proved that those picked
  keep within that limit or are just one, and that none is left out if they all fit.
- In a shorter search, each set of faults takes its turn, in the outline's order. The page says when
  it has left some deliveries out, and each of those has **Look for swaps**.
- A plan first tries swaps that do no harm, for the deliveries that the search covers, and picks
  those again after each swap. Once it has tried 100,000 pairs in vain, it doesn't go back to a
  delivery that had no swap.
- A filling takes whole deliveries first, and then as much of one as fits. It stops short only when
  no single further bag would fit, so it can miss a better blend. For 20 bags at 7.5%, with 10 at
  7.0, 5 at 8.4 and 10 at 8.0 in stock, it can offer 16, though leaving out the five would give 20.
  If each delivery in stock is over one of the averages by itself, it can find nothing at all.

### Containers and seals

- **Container and seal,** on a lot's page, takes two numbers. Both are free text, either may be
  blank, and spaces at either end are dropped. Lots may share them. They aren't needed to sail.
- They stay with the lot, wherever it or its bags move, and **Break up** discards them.
- Sailing locks them. To add or mend one afterward, cancel the sailing and sail again.

### Packing lists

- A list is provisional until its shipment sails. It's marked “DRAFT” while the shipment doesn't
  meet its contract, “Sample” if it's the sample's, and “Cancelled” if its sailing is.
- The Lots table shows a blank container or seal as a dash, and becomes cards on a phone.
- The CSV file has `container` and `seal` at the end of each row, and no totals. Its date, parties,
  voyage and issue number come below the rows, after an empty line.
- Each mark is in the file's name. “Sample” and “Cancelled” also go in a line above the headings,
  but “DRAFT” is nowhere inside the file.
- The file marks a waybill, container or seal as text only if it looks like a number or a formula,
  since Excel shows the mark. So Excel can take one such as MAR12 for a date. A row with a marked
  cell has all its cells in quotes.

### Sailing

- The day that a shipment left becomes its shipping date. Its issues are numbered from 1. Once some
  bags have sailed, the total under the outline counts them apart.
- **Sailed** has a row for each issue, with the latest day first, and within a day the latest
  issued. It's searched by buyer, contract number, vessel, bill of lading or waybill. An exact match
  doesn't come first, so “WB-7” finds WB-70 too, and each word may match a different field.
- A sailed delivery's society, district, day received, readings and certificates can still be
  corrected. If all its bags have sailed, it's reached from Deliveries or from its sailing. The
  sailing shows each corrected fact as issued and as now, and the delivery's page shows any flag
  too. None of that goes on the list.
- A reading that's corrected to a blank fails a term that limits it. A certificate that's withdrawn
  raises no flag if it was neither required nor claimed of every bag, though the list still shows it
  in a row.
- **Cancel sailing** needs a reason, and puts the shipment back in the outline. The cancelled list
  locks nothing, and is never flagged.
- Undo takes back a sailing without asking, and leaves no cancelled copy. Sailing again then gives a
  second list with the same issue number, which may differ from one that was sent.

### Saving, Undo and backups

- **Files** makes and restores backups, starts an empty book, and loads the sample.
- The sample can be edited, and is still the sample. New delivery, New shipment and an import first
  ask to leave it for an empty book.
- Undo goes back 100 steps, until the page is reloaded.
- A browser allows about 5 MB, and 100 sailed shipments of ten deliveries take about 1.1 MB. If its
  storage is turned off, every change to the book is refused.
- If two tabs save within a few milliseconds of each other, the browser can lose one of the changes.
- A Delete question that's left open deletes whichever delivery has that code when it's answered. If
  another tab has restored a backup meanwhile, that may be a different one.
- A backup with a mistake is refused whole, and the page names the first mistake, to be mended in
  the file. That includes a list that no sailing would have made, such as one with no vessel or an
  unmet contract. But a false grade or region on a list gets through. Sailed flags that, unless the
  list is cancelled.
- If the saved book can't be read, a warning offers its text as a file. The page shows the sample,
  and the warning says that changes to that aren't saved. They last until a reload. Replacing the
  unread book frees its room, and can't be undone.
- A tab that already had the clerk's own book open goes on showing it when the saved one is damaged,
  so that it can be backed up, but refuses changes. If that tab's last save had failed, it shows the
  sample instead.

### Books from older versions of the page

- The page used to restore any backup, so a saved book may break the forms' rules. It still opens,
  with a notice that names the mistake. A mistake doesn't change a shipment's status, and a wrong
  weight counts in its averages. But the shipment can't sail while it or any of its deliveries has
  one, and a shared waybill holds up both deliveries.
- A book or a backup from before the sample was marked counts as the clerk's own, even if it began
  as the sample.
- A lot from before containers has neither number. A list that was issued then has no Lots table and
  no `container` or `seal` column, and its shipment's next issue has both.
- An older page kept a copy of an unread book that it replaced. That's dropped as soon as a save
  needs the room.
- Reload any tab that still runs an older page, and don't go back to one. If a page from before
  sailings saves, it drops every list. One from before containers drops every container and seal,
  and the Lots table of each issued list.

### Speed and screens

- These times are for the built page on a desktop machine. It opens, selects or swaps in 1 to 2
  seconds with 400 spoiling deliveries aboard and 600 in stock, and in 2 to 3 with 1,400 and 1,500.
  With 5,000 and 7,000, which nearly fills the storage, each can take 16 to 19.
- With 100 sailed shipments of ten deliveries each, no click took over 0.3 seconds. Importing 2,000
  rows or filling 100,000 bags took at most 2, and opening a list of 100,000 bags, in 1,250 rows and
  250 lots, took 2.4.
- Below 900 pixels, the outline and the details are shown one at a time. At 320 pixels, the outline
  cuts each shipment's name to “S-…”.
- The page has been tried only in Chromium, and not with Excel, a real phone or a real printer.

## The code and its checks

The page begins in site/src/app.stet, and its code is in three folders beside that.

**rules/** has plain types and functions, with their claims.

| For | Read |
|-|-|
| The book, and each way to change it | book, delivery, holding, contract, regrouping, swaps, stowage |
| Judging a cargo | parcel, blend, claims, review, findings |
| Searching the stock | situation, suggestions, plans, search_limits, filling |
| Sailing | sailing, issue, corrections, and sailing_specs for what must hold afterward |
| Packing lists | sheet, packing, lot_totals, list_marks |
| What's typed, imported or restored | typed, spelling, districts, delivery_entry, shipment_entry, spreadsheet, audit, issue_audit |
| What the screens list and say | outline, register, sailed_rows, words, sample |

**state/** has what the page remembers. A button or a form changes the book by `office.change`,
mostly by way of commands.stet. office.stet also has Undo, and saved_book.stet alone touches the
browser's storage. replacing.stet asks before a book is replaced, navigation.stet has the screen and
the selection, and calendar.stet has today's date.

**views/** draws the page. It uses Stet's starter look, tree_view with movable, data_table, panes,
undo, uploads, icons, dialog, toasts, tabs, menus, tooltips, shortcuts and combobox. It leaves out
extra/sortable, since bags move between the levels of a tree and their order means nothing. The
outline's columns are in tree rows, since a data_table's groups are only one level deep. Sailed
leaves out the table's column chooser, so that every field stays in the search.

Tests are in the .tests files beside the code. They share books from rules/fixtures.tests, and page
steps from steps.tests. readme_example.tests runs the example above. The scripts in test/ print to
PDF, replace damaged books of several megabytes, and time large shipments. Never merge a spec
function or a test's plain model with the code that it checks.

    stet prove --thorough             # proves the claims
    stet test --thorough --scripts    # runs the tests and the scripts, and needs Chromium
    stet release                      # writes the site to site/dist

A change has to pass the first two. If it alters a type that's saved, run `stet accept` too, and
commit what that writes in saved/.
