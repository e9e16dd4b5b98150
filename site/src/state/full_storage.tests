// What the page does when the browser has no room for a change.
import clock { FakeClock }
import json
import test_tabs { BrowserTab, css, in_row, role, wait }
import ../rules/fixtures { shipments_of, working_book }
import ../rules/stowage { Stowage }
import ../steps {
  bag_totals, begin_shipment, click_each, correct, eighth_of_january, import_deliveries, leave_room,
  line, open_book, open_office, restore, sail, sailed_rows, start_empty_book, state_of, stow,
}

with Clock = FakeClock { ms: eighth_of_january }
with test_tabs

fn open_nearly_full() -> BrowserTab {
  tab = open_book(shipments_of([60, 2]))
  leave_room(tab, 9000)
  tab
}

test "a sailing that can't be saved is refused, and leaves nothing to undo over another tab's" {
  set_time_limit(120s)
  (first, second) = (open_nearly_full(), open_office())
  sail(first, "2027-01-05")
  expect first.count(css(".problem"), showing: "couldn't be saved") == 1
  expect first.count(css(".toasts"), showing: "has sailed") == 0
  first.click("Cancel")
  expect first.has_text(css(".details hgroup"), "on 1 Feb 2027") and first.is_disabled("Undo")
  first.click("Packing list")
  expect first.is_visible("Ghana cocoa beans · Provisional 8 Jan 2027")
  first.click("Close")
  expect sailed_rows(first) == []

  second.click(line("shipment-2"))
  sail(second, "2027-01-05")
  expect second.count(css(".toasts"), showing: "has sailed") == 1
  issued: List<Text> = ["S-2 Amstel|C-1|Volta Star BL-77|5 Jan 2027|160|Issue 1|"]
  expect sailed_rows(first) == issued and first.is_disabled("Undo")
  for tab in [first, second] {
    tab.reload()
    expect bag_totals(tab) == "4,960 bags: 160 sailed, 4,800 in shipments, 0 waiting, 0 in stock"
    expect sailed_rows(tab) == issued
  }
}

test "an import that can't be saved is refused, and a change that fits is then one step to undo" {
  set_time_limit(120s)
  tab = open_nearly_full()
  before = tab.stored(:unsent, "book")
  import_deliveries(tab, 100)
  expect bag_totals(tab).starts_with("4,960 bags")
  expect tab.has_text(css(".problem"), "couldn't be saved")
  if each(true, false) { tab.reload() } else { tab.click("Close") }
  expect bag_totals(tab).starts_with("4,960 bags")

  stow(tab, 2, "MSKU1234565", "")
  expect (tab.stored(:unsent, "book") else "").contains("MSKU1234565")
  tab.click("Undo")
  expect tab.stored(:unsent, "book") == before and tab.is_disabled("Undo")
}

type Change =
  | drag
  | split
  | move_lot
  | break_up
  | swap
  | fill
  | make_lot
  | stow
  | new_delivery
  | correct
  | delete_delivery
  | import_file
  | new_shipment
  | amend
  | delete_shipment
  | sail
  | cancel_sailing
  | restore
  | start_empty
  | load_sample
  | leave_sample
  | undo
  | redo

fn open_before(change: Change) -> BrowserTab {
  if change == :leave_sample { return open_office() }
  tab = open_book(working_book())
  if change is :undo | :redo {
    stow(tab, 1, "MSKU1234565", "")
    tab.click(line("shipment-1"))
  }

  if change == :redo { tab.click("Undo") }
  tab
}

fn attempt(tab: BrowserTab, change: Change) {
  match change {
    :drag => tab.drag(line("stock-delivery-4"), line("lot-1"))
    :split => {
      click_each(tab, [line("stock-delivery-4"), "Move or split"])
      tab.type("Bags to move", "10")
      tab.type(role(:field, "To"), "Lot 1 in S-1")
      tab.click("Move bags")
    }
    :move_lot => click_each(tab, [line("lot-1"), "Move lot", role(:menuitem, "S-2 Amstel")])
    :break_up => click_each(tab, [line("lot-1"), "Break up"])
    :swap => tab.click("Make 1 swap")
    :fill => tab.click("Add them as a lot")
    :make_lot => click_each(tab, [
      role(:tab, "Deliveries"),
      in_row("D-04 Nkabom", role(:checkbox)),
      "Make a lot of 80 bags",
    ])
    :stow => stow(tab, 1, "MSKU1234565", "")
    :new_delivery => {
      tab.click("New delivery")
      for (field, text) in [
        ("Waybill", "WB-9"), ("Society", "Adom"), ("Bags", "8"), ("Net weight (kg)", "500"),
        ("District", "Tepa"),
      ] {
        tab.type(role(:field, field), text)
      }

      tab.press("enter")
    }
    :correct => correct(tab, 4, "Society", "Adom")
    :delete_delivery => click_each(tab, [line("stock-delivery-4"), "Delete delivery", "Delete"])
    :import_file => import_deliveries(tab, 1)
    :new_shipment => {
      begin_shipment(tab, bags: "80")
      tab.click("Save")
    }
    :amend => {
      tab.click("Edit contract")
      tab.type("Bags ordered", "80")
      tab.click("Save")
    }
    :delete_shipment => click_each(tab, ["Delete shipment", "Delete"])
    :sail => {
      tab.click(line("shipment-2"))
      sail(tab, "2027-01-05")
    }
    :cancel_sailing => {
      click_each(tab, [role(:tab, "Sailed"), "S-3 Amstel", "Cancel sailing"])
      tab.type("Reason", "Wrong seal")
      tab.click("Cancel the sailing")
    }
    :restore => restore(tab, json.encode(shipments_of([2])))
    :start_empty => start_empty_book(tab)
    :load_sample => click_each(tab, ["Files", "Load the sample", "Replace"])
    :leave_sample => click_each(tab, ["New delivery", "Start my own book"])
    :undo => tab.click("Undo")
    :redo => tab.click("Redo")
  }
}

test "whatever can't be saved is refused with the reason, and leaves the tab as it was" {
  set_time_limit(300s)
  change = each(Change.all)
  tab = open_before(change)
  before = state_of(tab)
  tab.set_storage_full(true)
  attempt(tab, change)
  said = tab.texts(css(".problem, .toasts [data-kind]"))
  expect state_of(tab) == before
  expect said.size == 1 and said[0].contains("couldn't be saved")

  // It still hears another tab, and has nothing to undo over that.
  tab.set_storage_full(false)
  theirs = json.encode(shipments_of([3]))
  tab.store(:unsent, "book", theirs)
  expect state_of(tab) == (theirs, false, false)
}

test "after a refusal, neither Undo nor Redo erases a save that the tab wasn't told of" {
  change = each(Change.undo, :redo)
  tab = open_before(change)
  tab.set_storage_full(true)
  attempt(tab, each(change, :delete_shipment))
  tab.set_storage_full(false)
  theirs = json.encode(shipments_of([3]))
  tab.store(:unsent, "book", theirs, is_heard: false)
  attempt(tab, change)
  expect tab.stored(:unsent, "book") == theirs
  expect state_of(tab) == (theirs, false, false)
}

test "a change that was refused isn't saved later, by itself or along with another" {
  tab = open_book(working_book())
  tab.set_storage_full(true)
  attempt(tab, :delete_delivery)
  tab.set_storage_full(false)
  wait(2m)
  if each(false, true) { stow(tab, 1, "MSKU1234565", "") }
  tab.reload()
  expect bag_totals(tab) == "320 bags: 80 sailed, 160 in shipments, 0 waiting, 80 in stock"
}

test "a change that was refused is saved when it's tried again with room" {
  tab = open_book(working_book())
  for is_full in [true, true, false] {
    tab.set_storage_full(is_full)
    attempt(tab, :delete_delivery)
    expect tab.is_disabled("Undo") == is_full
  }

  tab.reload()
  expect bag_totals(tab) == "240 bags: 80 sailed, 160 in shipments, 0 waiting, 0 in stock"
}

test "after a refusal, a change is made to another tab's book, even one that takes theirs back" {
  (first, second) = (open_book(working_book()), open_office())
  first.set_storage_full(true)
  attempt(first, :delete_delivery)
  first.set_storage_full(false)
  stow(second, 1, "MSKU1234565", "")
  (lot, container) = each((1, ""), (2, "TGHU7654320"))
  stow(first, lot, container, "")
  var both = working_book()
  both.stow(1, Stowage { container: "MSKU1234565" })
  both.stow(lot, Stowage { container })
  expect first.stored(:unsent, "book") == json.encode(both)
  expect state_of(second) == (json.encode(both), false, false)
}
