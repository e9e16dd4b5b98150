// What the outline and Deliveries show and allow once S-1 has sailed.
import json
import test_tabs { css, in_row, role }
import ./rules/fixtures { at_sea, at_the_quay, sail_on, shipments_of }
import ./steps { bag_totals, begin_shipment, line, lot_lines, open_book, open_saved }

with test_tabs

test "sailed bags leave the outline and are counted apart, and Deliveries names their shipment" {
  tab = open_book(at_sea())
  expect tab.texts(css(".line .title"))
    == ["Lots without a shipment", "Unassigned stock", "D-02 Nkabom"]
  expect bag_totals(tab) == "250 bags: 200 sailed, 0 in shipments, 0 waiting, 50 in stock"
  tab.click(role(:tab, "Deliveries"))
  expect tab.texts(css("tbody td:nth-child(5)"))
    == ["Sailed in S-1", "Sailed in S-1", "Unassigned stock"]
  tab.click(in_row("WB-1", role(:checkbox)))
  expect tab.is_disabled("Some have sailed")
  tab.click("D-01 Nkabom")
  expect tab.texts(css(".whereabouts :is(strong, small)")) == ["Sailed in S-1", "Numbered 1–100"]
  expect tab.is_visible("Edit") and not tab.is_visible("Move or split")
}

test "a delivery with sailed bags can't be deleted, or given another waybill, count or weight" {
  tab = open_book(at_sea())
  refusal = "Bags of this delivery have sailed in S-1. "
    + "It can't be deleted, and its waybill, count and weight can't change."
  tab.click(line("stock-delivery-2"))
  tab.click("Delete delivery")
  expect tab.is_visible(refusal) and tab.count(css("dialog")) == 0
  for (field, text) in [("Waybill", "WB-9"), ("Bags", "151"), ("Net weight (kg)", "9375.1")] {
    tab.click("Edit")
    tab.type(role(:field, field), text)
    tab.click("Save")
    expect tab.texts(css(".problem")) == [refusal]
    tab.click("Cancel")
  }

  expect tab.stored(:unsent, "book") == json.encode(at_sea())
}

test "no move offers a sailed shipment or its lot, and filling offers the bags that stayed" {
  tab = open_book(at_sea())
  tab.click(line("stock-delivery-2"))
  tab.click("Move or split")
  expect tab.texts(css("option")) == ["Choose a place", "A new lot without a shipment"]
  tab.click("Cancel")
  begin_shipment(tab, bags: "100")
  tab.type("Shipping date", "2027-01-20")
  tab.click("Save")
  expect tab.is_visible("Stock can supply 50 bags, from D-02.")
  tab.click("Add them as a lot")
  tab.click(line("lot-2-delivery-2"))
  expect tab.texts(css(".whereabouts :is(strong, button, small)"))
    == ["Sailed in S-1", "Numbered 1–100", "Lot 2", "Numbered 101–150"]
  tab.click(line("lot-2"))
  tab.click("Move lot")
  expect tab.texts(role(:menuitem)) == ["S-2 Maison Noir", "No shipment"]
}

// Each of these is begun before another tab's sailing, and its last press comes after.
const late_changes: List<List<Text>> = [
  ["Edit contract", "Save"],
  ["Delete shipment", "Delete"],
  [line("lot-1-delivery-1"), "Delete delivery", "Delete"],
  [line("lot-1-delivery-1"), "Move or split", "Unassigned stock", "Move bags"],
  [line("stock-delivery-2"), "Move or split", "Lot 1 in S-1", "Move bags"],
]

test "a change that was begun before another tab's sailing is refused, and names the shipment" {
  set_time_limit(120s)
  (presses, tab) = (each(late_changes), open_book(at_the_quay()))
  for at, target in presses[..presses.size - 1] {
    if at == 2 { tab.type("To", target) } else { tab.click(target) }
  }

  tab.store(:unsent, "book", json.encode(at_sea()), is_heard: each(true, false))
  tab.click(presses[presses.size - 1])
  expect tab.screen().contains("S-1 has sailed") or tab.screen().contains("have sailed in S-1")
  expect tab.stored(:unsent, "book") == json.encode(at_sea())
}

test "a sailed lot that's given a seal by hand opens with a notice, and its list stays as issued" {
  var book = shipments_of([1])
  _ = sail_on(edit book, "2027-01-08")
  unsealed = `{"shipment":1,"stowage":{"container":"","seal":""}}`
  tab = open_saved(
    json.encode(book).replace(unsealed, unsealed.replace(`"seal":""`, `"seal":"004821"`))
  )
  expect tab.texts(css(".notice")) == [
    "S-1 has sailed, but its bags or details differ from its packing list. "
      + "A backup of this book can't be restored until that's mended in the file.",
  ]
  tab.click(role(:tab, "Sailed"))
  tab.click("Issue 1 of S-1")
  expect lot_lines(tab) == ["Lot 1|—|—|80|5,000.0 kg"]
}
