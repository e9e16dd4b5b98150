import json
import test_tabs { BrowserTab, css }
import ../rules/fixtures { in_containers, sail_on, shipments_of, two_lots }
import ../steps { line, open_book, open_office, stow }

with test_tabs

fn numbers_of(tab: BrowserTab, lot: Int) -> List<Text> {
  tab.click(line("lot-{lot}"))
  tab.texts(css(".stowage dd"))
}

test "a lot's page shows its numbers, which can be shared or cleared, and Undo brings one back" {
  set_time_limit(120s)
  tab = open_book(two_lots())
  expect numbers_of(tab, 1) == ["—", "—"]
  stow(tab, 1, " MSKU1234565 ", "004821")
  stow(tab, 2, "TGHU7654320", "")
  expect tab.stored(:unsent, "book") == json.encode(in_containers())
  stow(tab, 2, "MSKU1234565", "")
  expect numbers_of(tab, 2) == ["MSKU1234565", "—"]
  stow(tab, 1, "MSKU1234565", "   ")
  expect numbers_of(tab, 1) == ["MSKU1234565", "—"]
  tab.click("Undo")
  expect numbers_of(tab, 1) == ["MSKU1234565", "004821"]
}

test "a waiting lot keeps its container, and has it again once Break up is undone" {
  set_time_limit(120s)
  tab = open_book(in_containers())
  tab.drag(line("lot-2"), line("shipment-2"))
  tab.click(line("shipment-2"))
  tab.click("Delete shipment")
  tab.click("Delete")
  expect numbers_of(tab, 2) == ["TGHU7654320", "—"]
  tab.click("Break up")
  expect tab.count(line("lot-2")) == 0
  tab.click("Undo")
  expect numbers_of(tab, 2) == ["TGHU7654320", "—"]
}

fn begin_a_seal() -> BrowserTab {
  tab = open_book(in_containers())
  tab.click(line("lot-2"))
  tab.click("Container and seal")
  tab.type("Seal number", "77")
  tab
}

test "Escape asks before it drops a seal that's typed, and the form has the lot's container" {
  tab = begin_a_seal()
  tab.press("escape")
  tab.click("Keep editing")
  tab.click("Save")
  expect numbers_of(tab, 2) == ["TGHU7654320", "77"]
}

test "two tabs keep each other's numbers, and a late form doesn't write over the same lot's" {
  set_time_limit(120s)
  (first, second) = (begin_a_seal(), open_office())
  lot = each(1, 2)
  stow(second, lot, "CMAU0000001", "")
  first.click("Save")
  expect numbers_of(second, lot) == ["CMAU0000001", "—"]
  if lot == 1 {
    expect numbers_of(second, 2) == ["TGHU7654320", "77"]
  } else {
    expect first.has_text(css(".problem"), "Another tab has changed this")
  }
}

test "a seal is refused once another tab has sailed its lot, or broken it up" {
  set_time_limit(120s)
  (tab, has_sailed, is_heard) = (begin_a_seal(), each(true, false), each(true, false))
  var book = in_containers()
  if has_sailed { _ = sail_on(edit book, "2027-01-08") } else { book.break_up_lot(2) }
  tab.store(:unsent, "book", json.encode(book), is_heard: is_heard)
  if has_sailed or not is_heard { tab.click("Save") }
  expect tab.screen().contains(if has_sailed { "S-1 has sailed" } else { "no longer in the book" })
  expect tab.stored(:unsent, "book") == json.encode(book)
}

test "Undo goes back 100 steps and no further" {
  set_time_limit(300s)
  tab = open_book(shipments_of([1]))
  for seal in 1..=101 { stow(tab, 1, "", "{seal}") }
  for _ in 0..100 { tab.click("Undo") }
  expect numbers_of(tab, 1) == ["—", "1"] and tab.is_disabled("Undo")
  tab.press("ctrl+shift+z")
  expect numbers_of(tab, 1) == ["—", "2"]
}
