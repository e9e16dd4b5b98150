# Cocoa Lots and Claims

A page for a clerk at a Ghanaian cocoa marketing office. It's an outline of shipments, lots and
deliveries that shows which claims of origin, grade and certification survive each grouping. It
names the deliveries that spoil a contract, suggests swaps with unassigned stock, and prints a
packing list that traces each numbered bag to its waybill.

It's written in Stet, whose pages are experimental. It has no server, and has been tried only in
Chromium.

    stet run --watch       # serves the page
    stet test --scripts    # needs Node 22.15 or later, and Chromium
    stet prove
    stet release           # writes the site to site/dist

## Using it

The first visit shows an invented sample. Press **Make 3 swaps**, and watch S-1 get its claims back.
New delivery, New shipment and a CSV import first ask to leave it for an empty book.

- **Regroup** by dragging a delivery into a lot, or a lot into a shipment. **Move or split** moves
  just some of the bags, and says first which claims that would cost.
- **Select a shipment** to see its claims, its contract's terms, what spoils them and what could be
  swapped in. A short shipment can be filled from stock. **Packing list** prints or downloads.
- **Select a lot** to enter its container and seal, which go on the packing list with its totals.
- **Deliveries** is a table to search and sort, where you can tick stock to make a lot.
- **Mark as sailed** when a shipment has left, and find its list again under **Sailed**.
- **Files** imports deliveries from CSV, makes and restores backups, and starts an empty book.

The book is saved in the browser. Undo goes back 100 steps, until the page is reloaded or another
tab changes the book. A change that can't be saved is refused, and so is such an Undo or Redo.

## Sailing

- **Mark as sailed** needs the vessel, the bill of lading number and the day it left, which can't be
  after today. That day becomes the shipping date, and the shipment has to meet its contract on it.
- **Sailing issues the packing list,** which stays the same from then on. A shipment's issues are
  numbered from 1. Before that, its list is provisional.
- **A sailed shipment is locked.** No bag or lot can leave or join it, and it can't be edited or
  deleted. A delivery with sailed bags can't be deleted, and its waybill, count and weight are
  fixed.
- **Its other facts can be corrected.** The shipment then shows each as issued and as now, and is
  flagged if a term or a printed claim would now fail. None of that goes on the list.
- **Sailed** has a row for each issue, with the latest day first, and within a day the latest
  issued. It's searched by buyer, contract number, vessel, bill of lading or waybill.
- **Cancel sailing** needs a reason, and puts the shipment back in the outline. Its list stays for
  good, marked “Cancelled”. That locks nothing, and is never flagged.
- **A backup is refused** if a sailed shipment's bags differ from those on its list, or if it has a
  list that no sailing would have made, such as one with no vessel or an unmet contract. But a false
  grade or region on a list gets through. Sailed flags that, unless the list is cancelled.

## Containers, seals and lot totals

- **Container and seal,** on a lot's page, takes two numbers. Both are free text, either may be
  blank, and spaces at either end are dropped. Lots may share them. They affect no status or claim,
  and aren't needed to sail.
- **They stay with the lot,** wherever it or its bags move. A new lot has neither, nor has one from
  an older book, and Break up discards them.
- **The packing list's Lots table** has a line for each lot with bags, lowest number first, with its
  container, seal, bags and net weight. A blank shows as a dash. The CSV file has `container` and
  `seal` at the end of each row, and no totals.
- **Sailing puts the numbers on the issued list, and locks them.** To add or mend one afterward,
  cancel the sailing and sail again. The cancelled list keeps the numbers that it had. A backup is
  refused if a sailed lot's numbers differ from those on its list.
- **A list that was issued before lots had these numbers stays as it was issued,** with no Lots
  table and no new columns, since an issued list never changes. Its shipment's next issue has both.

## Rules and limits that the owner has settled

- **A mix of schemes isn't certified.** Each scheme is its own claim, so a Fairtrade delivery and an
  Organic one make a shipment that's neither.
- **The grades and districts haven't been checked** against an official source. Grade I allows 3%
  each of mouldy, slaty and otherwise defective beans, and Grade II allows 4%, 8% and 6%. A district
  that isn't on the list can be typed, and then has no region.
- **The count is exact.** A contract is met by just the bags that it orders.
- **An older book's mistake, such as a weight of 50120, leaves a shipment's status as it is.** But
  the shipment can't sail while it or any of its deliveries has one.
- **A backup with a mistake is refused whole.** The page names the first mistake, to be mended in
  the file.
- **WB-1, WB 1 and WB1 are three waybills.** Case is ignored, but punctuation isn't.
- **The packing list's CSV file marks a waybill as text only if it looks like a number,** since
  Excel shows the mark. So Excel can take one such as MAR12 for a date.
- **If two tabs save within a few milliseconds of each other,** the browser can lose one of the
  changes.
- **Undo takes back a sailing without asking,** and leaves no cancelled copy. Sailing again then
  gives a second list with the same issue number, which may differ from one that was sent.
- **A Delete question that's left open** deletes whichever delivery has that code when it's
  answered. If another tab has restored a backup meanwhile, that may be a different one.
- **A certificate that's withdrawn after a sailing** raises no flag if it was only printed in a row,
  and was neither required nor claimed of every bag. The list still shows it.
- **A draft's CSV file says DRAFT only in its name.**
- **A filling can find nothing though a blend would fill the order,** if each delivery in stock is
  over one of the averages by itself.
- **A district doesn't keep the capitals that were typed.** Bibiani-Anhwiaso-Bekwai is saved as
  “Bibiani-anhwiaso-bekwai”, and Ɔbuasi as “ɔbuasi”.
- **A CSV cell may have a line break in it.** So two neighbouring rows that each have a bare `"` for
  “ditto” are read as one delivery.
- **A CSV file may have a year such as 0027,** which the form refuses as a certificate's start.
- **Sailed's search doesn't put an exact match first.** “WB-7” finds WB-70 too, and each word of a
  search may match a different field.
- **On a phone that's 320 pixels wide,** the outline cuts each shipment's name to “S-…”.
- **The choices for containers, above, stand.** Sailing locks the numbers, and an older list gets no
  Lots table. Nothing checks a number's form. On a phone the Lots table becomes cards, and in the
  CSV file a row with a number that's marked as text has all its cells in quotes.

## The rules, and what's proved

The rules are in site/src/rules. Here the *book* is all that the page has saved, and a *part* is
those bags of one delivery that are in one place. A shipment's *cargo* is the parts in its lots. A
sailing and its list *stand* until they're cancelled.

The proofs say that an answer is right, but not that it comes quickly, or at all. These gaps are
shared by all the rules, and are only tested:
- **The screen:** what's drawn, what each button or drag does, saving and Undo. The exceptions are
  the question before an unreadable book is replaced, and when a notice of success is shown.
- **Putting a packing list together,** on paper or as a CSV file. Its rows, lot totals and claims
  are each proved right for the cargo and day that they're given. It's only tested that the printed
  list gives them the whole cargo and the shipping date, and leaves none of them out.
- **What each limit means:** which reading it's on, and whether it takes the average or the worst.

**Splitting or regrouping preserves the exact number of bags.**
- Proved: a delivery's parts always add up to its count, and no move, split, swap, packing or
  breaking up of a lot, or removal of a shipment changes that count. No bag is left in a lot that
  has gone, and no lot in a shipment that has gone.
- Only tested: the totals under the outline.

**A regrouping moves the bags that it names, and no others.**
- Proved: a move, a swap, and packing or breaking up a lot each move exactly as many bags of each
  delivery as they say. Other deliveries are untouched. Every other lot keeps its shipment and the
  very same numbered bags, though for a swap that's proved only of lots outside its shipment. A move
  to stock or to another lot is accepted whenever the bags are there, and neither place has sailed.
- Only tested: that the lowest numbers move first, that a good drag, swap or new lot is accepted,
  and that a refused move leaves no empty lot behind.

**A shipment is judged on exactly the bags that the book has in its lots.**
- Proved: its cargo has each part of a delivery that's in those lots once, and nothing else. Each
  part has the delivery's record, and its own true count, weight and bag numbers. A shipment's line
  in the outline has that cargo, and the shipping date.
- Only tested: that the outline leaves out nothing but what has sailed, and that the lines for lots,
  parts and stock have the right bags.

**A split loses no weight.**
- Proved: the parts' weights add up to exactly the delivery's. Each part gets its share by bag
  count, to within 0.1 kg for each unbroken run of bag numbers in it.
- Only tested: that the preview of a swap or a filling has the weights that the move will give.

**A shipment is called certified only if every delivery has a certificate valid on the shipping
date.**
- Proved: a group is certified just when it has some bags, and each has that scheme's certificate
  for the day. The first and last days count, and a certificate with no number never does. One
  uncertified bag in any of a shipment's lots is enough to lose the claim.

**“True of every bag” is true of every bag.**
- Proved: a claim of district, region, grade or certification survives just when every bag
  qualifies, and an empty group has none. The claims that are picked for a packing list are all
  those, except Grade II beside Grade I. An issued list's claims were true when it was issued.
- Proved: a warning about adding bags to a group names just the claims that the group would lose.
- Only tested: which region a district is in, the claims' wording, which group a move's warning is
  about, and what a swap is said to cost.

**A missing reading never counts as a pass.** A moisture or bean count of 0 means “not taken”, and
is treated as a blank. For the three defects, 0 is a reading.
- Proved: no limit is met, and no grade given, while any bag lacks a reading that it needs. With all
  the readings there, an average passes just when the exact mean by weight is within the limit, and
  a worst value just when each reading is. Rounding never makes a pass look like a fail, or a fail
  like a pass. A reading that's left blank stays missing.
- Proved: no delivery has a moisture or bean count of 0, wherever it came from, so “Meets contract”
  never rests on one.
- Only tested: reading a number's digits, which field or CSV column is which reading, that any other
  figure is kept, and that a backup or a saved book with such a 0 still opens.

**“Meets contract” can be relied on.**
- Proved: a shipment has that status just when the bags that the book has in its lots are as many as
  were ordered, are within every limit, come from allowed districts, were received on or before the
  shipping date, and have every required certificate on that date. “Pass” beside a term is true,
  even while another term fails.
- Only tested: which of the other statuses it gets, and that a contract has the terms that were
  typed.

**The deliveries that spoil a contract are named.**
- Proved: a part of the cargo is named just when it lacks a reading or a certificate that the
  contract needs, is from a district that's ruled out, was received after the shipping date, or is
  over a limit. For an average, that's only while the readings taken put the average over too.
- Only tested: the reasons that are given, and that the outline shows this list.

**The packing list traces each bag.**
- Proved: each numbered bag in the shipment is in exactly one row, and no other bag is in any. A row
  has its part's lot, waybill, society, district, count, weight and moisture.
- Only tested: writing the numbers out, as in “1–3, 7”, and a row's delivery code and certificates.

**Every printed page of a packing list says which list it belongs to, and whether that's
cancelled.** Its head has the shipment, then the issue number or “Provisional”, and “Sample”,
“Cancelled” or “DRAFT” if the first page does. Older lists have it too.
- Only tested, by printing each kind of list to PDF in Chromium: that every page has it, and that no
  row is covered or lost.

**A lot's line has exactly the bags and weight of its rows, and the lines add up to the grand
total.**
- Proved: each lot in a cargo has one line, and no other lot has any. A line has the bags and weight
  of the cargo's parts in that lot, and the lines add up to the cargo's. The lowest number is first.
- Only tested: that a line or a CSV row shows its own lot's container and seal, and the dashes.

**Entering a container or a seal moves no bag, and changes no other lot.**
- Proved: the book takes the numbers just when the lot is there and hasn't sailed, and nothing else
  in it changes. No move, sailing or other change alters the numbers of a lot that remains, and a
  new lot has neither.
- Proved: a new list records the numbers of its shipment's lots, which can't change while the
  sailing stands. A backup is accepted only if its sailed lots have the numbers on their lists.
- Only tested: dropping spaces, that no status or claim changes, Undo, a form that another tab has
  overtaken, and that the numbers last through a reload and a backup.

**Short of Undo or replacing the whole book, an issued list never changes or disappears.**
- Proved: no change to the book alters or removes the record of a list. Sailing adds one. Cancelling
  only marks the list that was asked for, once, and leaves the rest of the book as it is.
- Only tested: that every reprint and CSV file of a list is the same, even of one from before
  containers; that a list lasts through a reload and a backup; and the rows, order and search of
  Sailed.

**While a sailing stands, its bags are exactly those on its list, and none is offered or shipped
again.**
- Proved: a new list has each numbered bag of its shipment once, and no other, and so does each
  standing list of a backup that's accepted. No change to the book then alters that shipment, its
  lots or their numbered bags, or deletes one of its deliveries, or changes their waybills, counts
  or weights. So none of those bags is in stock, or on another shipment's standing list.
- Checked whenever the book is opened or changed: that each standing list matches its shipment's
  bags. If the browser's storage was edited by hand to break that, the book opens with a notice.
- Only tested: the places that the page offers, the name in a refusal, that a delivery's other facts
  can be corrected, that cancelling unlocks, and that a backup with sailings is accepted.

**A shipment sails only if it meets its contract on the day it left.**
- Proved: it sails only if it hasn't already, the day isn't after today, the bags in its lots meet
  the contract on that day, and neither it nor any of its deliveries breaks the forms' rules, below.
  A refusal changes nothing. Its list has that day, the vessel, the bill of lading and the next
  issue number, and each claim on it is true of every bag.
- Only tested: that it does sail when all that holds, that blanks are refused, which terms a refusal
  names, and that the page gives today's date.

**A correction that matters to a buyer is flagged.**
- Proved: a standing list is flagged just when its bags, as corrected, break the contract or
  something that it calls “True of every bag”. So no other correction raises a flag, even the loss
  of a certificate that's printed in one row.
- Proved: comparing a delivery as issued and as now finds just the facts that differ, among its
  society, district, day received, readings and certificates.
- Only tested: that each delivery is compared, the wording, and the names that a flag gives.

**A waybill is entered only once, and a backup is held to the forms' rules.** Those are that no two
waybills look the same, and none has a space at either end; no waybill, society, district,
certificate number, buyer, contract number or destination looks blank; no percentage is over 100;
a delivery's bags average from 50 to 75 kg, inclusive; and no certificate ends before it starts.
- Proved: a backup is accepted only if it keeps those rules. One that can be read, keeps them and
  has no issued lists is always accepted. Neither the forms, a CSV file nor a regrouping can break
  those rules in a book that keeps them. Correcting a delivery takes it out of no lot.
- Proved: a refused CSV file adds nothing. One that's taken changes nothing that was there, and adds
  as many deliveries as the page says.
- Checked whenever the book is opened or changed: the same rules. The page used to restore any
  backup, so a book that was saved with such a mistake still opens, with a notice that names it.
  Until it's mended, a wrong weight still counts in its shipment's averages.
- Only tested: that no row of a CSV file is skipped, that a backup reads back as the book that it
  was made from, that one is refused for a list's missing vessel, wrong number or false certificate
  claim, and that the forms accept good entries.
- Only tested: which texts look the same or blank. That ignores case, the kind and length of a
  space, and characters that don't show.

**Invented stock never joins the clerk's own deliveries and contracts.**
- Proved: the sample is marked as such, and no move, swap or packing takes the mark off. A marked
  book refuses every new delivery, new shipment and CSV file.
- Only tested: that the mark lasts through an edit, a deletion, a reload and a backup, that the
  notice and the packing lists show it, and the question that starts an empty book.

**A saved book that can't be read is lost only when the clerk has agreed, and its replacement is
saved.** A warning offers its text as a file. Meanwhile the page shows the sample, and changes to
that last only until a reload. A tab that already had the clerk's own book open goes on showing it,
so that it can be backed up, but refuses changes. Replacing the unread book can't be undone.
- Proved: the step that replaces it is taken only after the clerk has answered yes.
- Only tested: that no other change saves over it, the question's wording, and the file.
- Only tested: that the replacement is saved if it would fit in a fresh browser, and the unread book
  then takes no room. Otherwise the unread book stays. A copy that an earlier page kept when it
  replaced one is dropped as soon as a save needs the room.

**The page never says that it has made a change that it couldn't save, and Undo never erases what
another tab has saved.** Trying things on the sample while the saved book can't be read saves
nothing, and a warning says so.
- Proved: the notice that a sailing, a swap, a new lot or an import has succeeded comes only after a
  change that wasn't refused. The notice of a move is only tested.
- Only tested: that each kind of change is refused when it can't be saved, with the reason and no
  other notice; that the page then shows the saved book, has no new step to undo and still hears
  other tabs; and that another tab's save ends Undo and Redo.

**A swap keeps the shipment's count, and breaks no term that was met.**
- Checked each time: a swap that would break this rule is refused. It's proved that a refused swap
  changes nothing.

**Cocoa that's received after the shipping date is never offered for that shipment.** The clerk can
still move it there by hand.
- Proved: the stock that the searches are given has none. That they offer nothing else is tested.

The searches for swaps and fillings are only tested, by examples and on generated books. A swap
that's offered by itself brings in better cocoa, and puts no average further over its limit. A plan
has at most 20 swaps, and takes the best one each time, so **it can fall short where other swaps
would meet the contract.** A second plan goes on from its end, and may then meet it.

**A very large shipment gets a shorter search for swaps.** Its status, terms and spoiling deliveries
are always complete.
- The search covers as many spoiling deliveries as 250,000 divided by the number aboard and
  in stock, where each part of a split delivery counts as one. That's 250 with 400 aboard and 600 in
  stock, and 86 with 1,400 and 1,500. Each set of faults takes its turn, in the outline's order. The
  page says when it has left some out, and each of those has **Look for swaps**.
- A plan's harmless swaps are for those deliveries too, picked again after each swap. Once it has
  tried 100,000 pairs of deliveries in vain, it doesn't go back to one that had no swap.
- Proved: the deliveries that are picked keep within that limit, or are just one, and none is left
  out if they all fit. Which are picked, and how long it takes, are only tested.

A filling takes whole deliveries first, and then as much of one as fits. It stops short only when no
single further bag would fit. It isn't a full search, so **a better blend can be missed.** For 20
bags at 7.5%, with 10 at 7.0, 5 at 8.4 and 10 at 8.0 in stock, it can offer 16, though leaving out
the five would give 20.

Page tests read back the outline, the sacks, the terms and the packing list, and try mistakes in
forms, a canceled drag, double clicks, two tabs at once and full storage. The scripts in test/ print
to PDF, replace damaged books of several megabytes, and time large shipments. On a desktop machine,
the built page opens, selects or swaps in 1 to 2 seconds with 400 spoiling deliveries aboard and 600
in stock, and in 2 to 3 with 1,400 and 1,500. With 5,000 and 7,000, which nearly fills the storage,
each takes 16 to 19. With 100 sailed shipments of ten deliveries each, no click took over 0.3
seconds in the built page, on a desktop machine. A list of 100,000 bags, in 1,250 rows and 250 lots,
took 2.4 seconds to open.

## Other things that you'll notice

- Moisture and bean count are averaged by weight. Highest moisture and the three defects take the
  worst value. An average is shown rounded up, so one that fails never looks as if it passes.
- A missing reading holds up only the contracts that limit it.
- Certificates of bags that are in no shipment are judged on today's date.
- Unassigned stock means bags in no lot. Swaps never draw on a lot that's waiting for a shipment.
- A delivery's bags are numbered from 1, and the lowest numbers move first. Part of a delivery has
  its share of the weight, to 0.1 kg, and the whole delivery's readings.
- A waybill can be entered only once, and a count can be corrected only while its bags are together.
- A delivery or a contract has at most 100,000 bags, and weights and readings have one decimal
  place.
- A CSV file is taken whole or not at all. A column with no heading has to be empty.
- A comma in a number can only mark thousands, as in 5,012.5.
- The sample can be edited, and is still the sample. Its packing lists say “Sample”, which a CSV
  file has in its name and in a line above the headings.
- A book or a backup that was saved before the sample was marked counts as the clerk's own, even if
  it began as the sample.
- Escape asks before it closes a delivery or a contract that has been changed. Cancel doesn't. A
  date counts as a change once it's complete.
- With nothing typed, the list under Allowed districts begins with “Any district” or “No other
  district”, which adds none. So Enter adds a district only once the arrow keys have moved to it.
- In Deliveries, a search unticks the rows that it hides.
- The packing list of a shipment that doesn't meet its contract is marked as a draft.
- A list's CSV file gives its date, parties, voyage and issue number below the rows, after an empty
  line. “Cancelled” goes above the headings, and in the file's name.
- A delivery whose bags have all sailed is reached from Deliveries, or from its sailing. Its page
  shows any flag too. A reading that's corrected to a blank fails a term that limits it.
- Two deliveries of an older book that share a waybill both hold up a sailing.
- The bag total mentions sailed bags only when there are some.
- Lists are kept for good, and 100 sailed shipments of ten deliveries take about 1.1 MB of the 5 MB
  that a browser allows.
- A tab that still runs the page from before sailings drops every list when it saves. One from
  before containers drops every container and seal, and the Lots table of each issued list. So
  reload any that's open. Going back to such a page would drop them too.

## Stet's parts

The page uses the starter's look, tree_view with movable, data_table, panes, undo, uploads, icons,
dialog, toasts, tabs, menus, tooltips, shortcuts and combobox. It leaves out extra/sortable, since
bags move between the levels of a tree and their order means nothing. The outline's columns are in
tree rows and not in a data_table, whose groups are one level deep. Below 900 pixels the panes give
way to one view at a time. Sailed leaves out the table's column chooser, so that every field stays
in the search.
