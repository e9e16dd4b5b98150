// What the page does when the saved book can't be read.
import clock { FakeClock }
import json
import test_tabs { BrowserTab, css }
import ../rules/delivery { Delivery }
import ../rules/fixtures { loaded, order, shipments_of, sound, working_book }
import ../steps {
  bag_totals, choose_backup, click_each, eighth_of_january, import_deliveries, leave_room, line,
  open_book, open_office, restore, sail, says_sample, state_of, stow, warns_of_unread,
}

with Clock = FakeClock { ms: eighth_of_january }
with test_tabs

test "a saved book that can't be read is reported, and not passed off as a first visit" {
  tab = open_office()
  expect tab.has_text(css(".notice"), "This is an invented sample.")
  tab.store(:unsent, "book", "damaged")
  expect tab.has_text(css(".notice"), "The saved book couldn't be read")
}

// Cuts the end off a saved book, and reloads. Returns the whole text and what's left of it.
fn damage_book(tab: BrowserTab) -> (Text, Text) {
  whole = json.encode(loaded(order(10), [Delivery { ..sound(10), society: "Ɔdɔ  Na\nEye" }]))
  cut = whole.first_bytes(whole.size - 9)
  tab.store(:unsent, "book", cut)
  tab.reload()
  (whole, cut)
}

test "a book that can't be read is offered as a file, until the clerk confirms replacing it" {
  tab = open_office()
  (whole, cut) = damage_book(tab)
  tab.click("Make 3 swaps")
  expect tab.texts(css(".details header .badge")) == ["Meets contract"]
  for round in 0..2 {
    expect warns_of_unread(tab) and says_sample(tab)
    tab.click("Download the unread book")
    expect tab.downloads()[round].text() == cut
    tab.reload()
  }

  choose_backup(tab, whole)
  expect tab.has_text(css("dialog.confirm"), "saves over the book that couldn't be read")
  tab.click("Replace")
  expect tab.count(css(".notice")) == 0 and tab.stored(:unsent, "book") == whole
  expect tab.is_disabled("Undo")
}

// The presses of each way to change the book, short of agreeing to replace it.
const attempts: List<List<Text>> = [
  ["Make 3 swaps", "Undo", "Redo"],
  ["Edit contract", "Save"],
  ["Delete shipment", "Delete"],
  ["D-03, 48 bags in Lot 1", "Edit", "Remove certificate 1", "Save"],
  ["D-03, 48 bags in Lot 1", "Delete delivery", "Delete"],
  [line("lot-1"), "Break up"],
  ["D-03, 48 bags in Lot 1", "Delete delivery", "Delete", line("shipment-1"), "Add them as a lot"],
  ["New delivery", "Keep the sample"],
  ["New shipment", "Keep the sample"],
  ["Files", "Start an empty book", "Cancel"],
  ["Files", "Load the sample", "Cancel"],
]

test "nothing but a yes saves over a book that can't be read, even if the page wasn't told of it" {
  set_time_limit(180s)
  tab = open_office()
  tab.store(:unsent, "book", "damaged", is_heard: each(true, false))
  for target in each(attempts) {
    tab.click(target)
    expect tab.stored(:unsent, "book") == "damaged"
  }

  expect warns_of_unread(tab)
}

test "a yes doesn't save over an unreadable book that came after the question" {
  (first, second) = (open_office(), open_office())
  if each(false, true) { _ = damage_book(first) }
  presses =
    each(["New delivery", "Start my own book"][..], ["Files", "Start an empty book", "Replace"][..])
  for target in presses[..presses.size - 1] { first.click(target) }
  second.store(:unsent, "book", "damaged")
  first.click(presses[presses.size - 1])
  expect first.stored(:unsent, "book") == "damaged"
  expect warns_of_unread(first) and says_sample(first) and first.count(css("dialog.entry")) == 0
}

test "Undo doesn't save over a book that has become unreadable" {
  tab = open_office()
  tab.click("Make 3 swaps")
  tab.store(:unsent, "book", "damaged", is_heard: false)
  tab.click("Undo")
  expect tab.stored(:unsent, "book") == "damaged" and warns_of_unread(tab)
}

test "leaving the sample warns of a book that can't be read, and then goes on in a saved one" {
  tab = open_office()
  _ = damage_book(tab)
  tab.click("Make 3 swaps")
  import_deliveries(tab, 1)
  expect tab.has_text(css("dialog.confirm"), "saves over the book that couldn't be read")
  tab.click("Start my own book")
  tab.reload()
  expect bag_totals(tab) == "80 bags: 0 in shipments, 0 waiting, 80 in stock"
  expect tab.count(css(".notice")) == 0
}

test "a book that another tab mends takes the place of the sample, and of its changes" {
  tab = open_office()
  (whole, _) = damage_book(tab)
  tab.click("Make 3 swaps")
  tab.store(:unsent, "book", whole)
  expect bag_totals(tab) == "10 bags: 10 in shipments, 0 waiting, 0 in stock"
  expect tab.count(css(".notice")) == 0 and tab.is_disabled("Undo")
}

test "the warning and its file stay if the book that was to replace it can't be saved" {
  tab = open_office()
  (_, cut) = damage_book(tab)
  tab.set_storage_full(true)
  tab.click("New delivery")
  tab.click("Start my own book")
  expect tab.has_text(css(".toasts"), "couldn't be saved") and tab.count(css("dialog")) == 0
  tab.click("Download the unread book")
  expect tab.downloads()[0].text() == cut
}

test "the clerk's own book takes no change once its saved text can't be read" {
  tab = open_book(working_book())
  before = state_of(tab)
  tab.store(:unsent, "book", "damaged", is_heard: each(true, false))
  tab.click(line("shipment-2"))
  sail(tab, "2027-01-05")
  expect tab.has_text(css(".problem"), "couldn't be saved")
  expect state_of(tab) == before and tab.stored(:unsent, "book") == "damaged"
}

test "a tab that still has the clerk's own book can back it up, and restore it over the damaged one" {
  tab = open_book(shipments_of([1]))
  whole = json.encode(shipments_of([1]))
  tab.store(:unsent, "book", whole.first_bytes(whole.size - 9), is_heard: each(true, false))
  stow(tab, 1, "", "004821")
  expect tab.texts(css(".problem")) == [
    "That change couldn't be saved, so it wasn't made. The saved book can't be read. "
      + "Download a backup of this one from Files, and restore it.",
  ]
  restore(tab, state_of(tab).0)
  stow(tab, 1, "", "004821")
  tab.reload()
  expect tab.count(css(".notice")) == 0 and tab.texts(line("shipment-1", ".bags")) == ["80"]
  tab.click(line("lot-1"))
  expect tab.texts(css(".stowage dd")) == ["—", "004821"]
}

fn all_stored(tab: BrowserTab) -> List<(Text, Text?)> {
  tab.stored_keys(:unsent).map(key => (key, tab.stored(:unsent, key)))
}

// A browser with room for 30,000 characters, which has this text as its book. Under
// `copy_key`, a copy that an earlier page left takes the rest.
fn open_small_browser(text: Str, copy_key: Text?) -> BrowserTab {
  tab = open_office()
  leave_room(tab, 30_000)
  tab.store(:unsent, "book", text)
  if copy_key is some(key) { tab.store(:unsent, key, "x".repeat(29_000 - text.size)) }
  tab.reload()
  tab
}

test "a damaged book is replaced just when the new one would fit by itself, and then takes no room" {
  set_time_limit(120s)
  copy_key: Text? = each(none, some(Text("book.unread")), some(Text("book.replaced")))
  tab = open_small_browser("x".repeat(each(5000, 20_000)), copy_key)
  before = all_stored(tab)
  backup = json.encode(shipments_of([each(1, 70, 90)]))
  restore(tab, backup)
  fits = backup.size < 29_000
  expect fits or backup.size > 30_000
  for _ in 0..2 {
    expect all_stored(tab) == if fits { [("book", backup)] } else { before }
    expect warns_of_unread(tab) != fits
    tab.reload()
  }
}

test "an empty book or the sample replaces a damaged one too, and leaves its room to the next" {
  tab = open_small_browser("x".repeat(each(5000, 20_000)), none)
  click_each(tab, ["Files", each("Start an empty book", "Load the sample"), "Replace"])
  expect not warns_of_unread(tab) and tab.stored_keys(:unsent) == ["book"]
  backup = json.encode(shipments_of([70]))
  restore(tab, backup)
  expect all_stored(tab) == [("book", backup)]
}

test "a damaged book that an earlier page replaced gives up its room" {
  tab = open_small_browser(json.encode(shipments_of([1])), "book.unread")
  backup = json.encode(shipments_of([70]))
  restore(tab, backup)
  expect all_stored(tab) == [("book", backup)]
}

test "a book that's damaged after a refusal can still be replaced, and then changed" {
  tab = open_small_browser(json.encode(shipments_of([1])), none)
  restore(tab, json.encode(shipments_of([90])))
  tab.store(:unsent, "book", "x".repeat(20_000))
  expect warns_of_unread(tab)
  for backup in [json.encode(shipments_of([70])), json.encode(shipments_of([2]))] {
    restore(tab, backup)
    expect all_stored(tab) == [("book", backup)] and not warns_of_unread(tab)
  }
}
