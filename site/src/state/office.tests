import json
import test_tabs { BrowserTab, css }
import ../rules/delivery { Delivery }
import ../rules/fixtures { loaded, order, sound }
import ../steps {
  bag_totals, begin_shipment, choose_backup, click_each, download_backup, import_deliveries, line,
  open_office, open_own_book, restore, says_sample, start_empty_book, warns_of_unread,
}

with test_tabs

test "the sample keeps its notice through a change, a reload and a backup" {
  tab = open_office()
  tab.click("Make 3 swaps")
  tab.reload()
  expect says_sample(tab)
  backup = download_backup(tab)
  start_empty_book(tab)
  expect not says_sample(tab)
  restore(tab, backup)
  expect says_sample(tab)
}

test "the sample's packing list says so, in print and in its file" {
  tab = open_office()
  tab.click("Make 3 swaps")
  tab.reload()
  tab.click("Packing list")
  tab.click("Download CSV")
  expect tab.downloads()[0].text().lines()[0].contains("Sample")
  expect tab.downloads()[0].name == "Sample-packing-list-S-1.csv"
  tab.set_printing(true)
  expect tab.has_text(css(".paper"), "Sample")
}

test "an import into the sample asks first, and goes into an empty book" {
  tab = open_office()
  import_deliveries(tab, 1)
  expect bag_totals(tab).starts_with("1,229 bags")
  tab.click("Keep the sample")
  expect bag_totals(tab).starts_with("1,229 bags") and tab.stored(:unsent, "book") is none
  import_deliveries(tab, 1)
  tab.click("Start my own book")
  expect bag_totals(tab) == "80 bags: 0 in shipments, 0 waiting, 80 in stock"
  expect tab.texts(css(".top .title")) == ["Lots without a shipment", "Unassigned stock"]
  expect not says_sample(tab)
}

test "a new delivery or shipment asks to leave the sample, and goes on in an empty book" {
  (button, field) = each(("New delivery", "Waybill"), ("New shipment", "Buyer"))
  tab = open_office()
  tab.click(button)
  tab.click("Keep the sample")
  expect tab.count(css("dialog")) == 0 and tab.stored(:unsent, "book") is none
  tab.click(button)
  tab.click("Start my own book")
  expect tab.is_focused(field) and not says_sample(tab)
  expect bag_totals(tab) == "0 bags: 0 in shipments, 0 waiting, 0 in stock"
  tab.click("Cancel")
  tab.click("Undo")
  expect says_sample(tab) and bag_totals(tab).starts_with("1,229 bags")
}

test "the sample keeps its notice when it's edited, or parts of it are deleted" {
  tab = open_office()
  tab.click("Edit contract")
  tab.type("Buyer", "Maison Noir")
  tab.click("Save")
  tab.click("D-03, 48 bags in Lot 1")
  tab.click("Edit")
  tab.type("Society", "Ebenezer")
  tab.click("Save")
  for button in ["Delete delivery", "Delete shipment"] {
    tab.click(button)
    tab.click("Delete")
  }

  expect says_sample(tab)
  expect bag_totals(tab) == "1,181 bags: 400 in shipments, 452 waiting, 329 in stock"
}

test "leaving the sample doesn't empty a book that another tab has started meanwhile" {
  (first, second) = (open_office(), open_office())
  first.click("New shipment")
  import_deliveries(second, 1)
  second.click("Start my own book")
  first.click("Start my own book")
  expect bag_totals(first) == "80 bags: 0 in shipments, 0 waiting, 80 in stock"
}

test "a form that's open when another tab loads the sample isn't saved into that" {
  (first, second) = (open_own_book(), open_office())
  expect not says_sample(first)
  begin_shipment(first, bags: "100")
  click_each(second, ["Files", "Load the sample", "Replace"])
  first.click("Save")
  expect first.has_text(css(".problem"), "The book is now the sample")
  expect second.count(css(".line .badge")) == 3
}

// Cuts the end off a saved book, and reloads. Returns the whole text and what's left of it.
fn damage_book(tab: BrowserTab) -> (Text, Text) {
  whole = json.encode(loaded(order(10), [Delivery { ..sound(10), society: "Ɔdɔ  Na\nEye" }]))
  cut = whole.first_bytes(whole.size - 9)
  tab.store(:unsent, "book", cut)
  tab.reload()
  (whole, cut)
}

test "a book that can't be read is offered as a file, until the clerk confirms replacing it" {
  tab = open_office()
  (whole, cut) = damage_book(tab)
  tab.click("Make 3 swaps")
  expect tab.texts(css(".details header .badge")) == ["Meets contract"]
  for round in 0..2 {
    expect warns_of_unread(tab) and says_sample(tab)
    tab.click("Download the unread book")
    expect tab.downloads()[round].text() == cut
    tab.reload()
  }

  choose_backup(tab, whole)
  expect tab.has_text(css("dialog.confirm"), "saves over the book that couldn't be read")
  tab.click("Replace")
  expect tab.count(css(".notice")) == 0 and tab.stored(:unsent, "book") == whole
  expect tab.is_disabled("Undo")
}

// The presses of each way to change the book, short of agreeing to replace it.
const attempts: List<List<Text>> = [
  ["Make 3 swaps", "Undo", "Redo"],
  ["Edit contract", "Save"],
  ["Delete shipment", "Delete"],
  ["D-03, 48 bags in Lot 1", "Edit", "Remove certificate 1", "Save"],
  ["D-03, 48 bags in Lot 1", "Delete delivery", "Delete"],
  [line("lot-1"), "Break up"],
  ["D-03, 48 bags in Lot 1", "Delete delivery", "Delete", line("shipment-1"), "Add them as a lot"],
  ["New delivery", "Keep the sample"],
  ["New shipment", "Keep the sample"],
  ["Files", "Start an empty book", "Cancel"],
  ["Files", "Load the sample", "Cancel"],
]

test "nothing but a yes saves over a book that can't be read, even if the page wasn't told of it" {
  set_time_limit(180s)
  tab = open_office()
  tab.store(:unsent, "book", "damaged", is_heard: each(true, false))
  for target in each(attempts) {
    tab.click(target)
    expect tab.stored(:unsent, "book") == "damaged"
  }

  expect warns_of_unread(tab)
}

test "a yes doesn't save over an unreadable book that came after the question" {
  (first, second) = (open_office(), open_office())
  if each(false, true) { _ = damage_book(first) }
  presses =
    each(["New delivery", "Start my own book"][..], ["Files", "Start an empty book", "Replace"][..])
  for target in presses[..presses.size - 1] { first.click(target) }
  second.store(:unsent, "book", "damaged")
  first.click(presses[presses.size - 1])
  expect first.stored(:unsent, "book") == "damaged"
  expect warns_of_unread(first) and says_sample(first) and first.count(css("dialog.entry")) == 0
}

test "Undo doesn't save over a book that has become unreadable" {
  tab = open_office()
  tab.click("Make 3 swaps")
  tab.store(:unsent, "book", "damaged", is_heard: false)
  tab.click("Undo")
  expect tab.stored(:unsent, "book") == "damaged" and warns_of_unread(tab)
}

test "leaving the sample warns of a book that can't be read, and then goes on in a saved one" {
  tab = open_office()
  _ = damage_book(tab)
  tab.click("Make 3 swaps")
  import_deliveries(tab, 1)
  expect tab.has_text(css("dialog.confirm"), "saves over the book that couldn't be read")
  tab.click("Start my own book")
  tab.reload()
  expect bag_totals(tab) == "80 bags: 0 in shipments, 0 waiting, 80 in stock"
  expect tab.count(css(".notice")) == 0
}

test "a book that another tab mends takes the place of the sample, and of its changes" {
  tab = open_office()
  (whole, _) = damage_book(tab)
  tab.click("Make 3 swaps")
  tab.store(:unsent, "book", whole)
  expect bag_totals(tab) == "10 bags: 10 in shipments, 0 waiting, 0 in stock"
  expect tab.count(css(".notice")) == 0 and tab.is_disabled("Undo")
}

test "the warning and its file stay if the book that was to replace it can't be saved" {
  tab = open_office()
  (_, cut) = damage_book(tab)
  tab.set_storage_full(true)
  tab.click("New delivery")
  tab.click("Start my own book")
  expect tab.has_text(css(".toasts"), "couldn't be saved") and tab.count(css("dialog")) == 0
  tab.click("Download the unread book")
  expect tab.downloads()[0].text() == cut
}
