import json
import ./delivery { Delivery }
import ./filling { plan_filling }
import ./fixtures {
  at_sea, at_the_quay, call_back, day, delivery_in, order, reading, sail_on, sound,
}
import ./issue { Cancellation }
import ./regrouping { make_lot }
import ./swaps { Swap, make_swaps }
import ./words

test "sailing sets the shipping date, and issues a list of the cargo as it is" {
  book = at_sea()
  [issue] = book.issues else panic("there's one issue")
  expect book.has_sailed(1) and not at_the_quay().has_sailed(1)
  expect (issue.id, issue.number, issue.issued_on) == (1, 1, day("2027-01-08"))
  expect issue.shipment.ships_on == day("2027-01-05") and book.shipments.get(1) == issue.shipment
  expect issue.cargo.map(part => "{part.delivery.waybill} {words.bag_numbers(part.ranges)}")
    == ["WB-1 1–100", "WB-2 1–100"]
  expect words.claim_names(issue.claims)
    == "Tepa district, Ashanti region, Grade I, Fairtrade certified"
  expect json.try_decode<Book>(json.encode(book)) == book
}

// What the clerk is told on trying to sail S-1, which is nothing if it sails.
fn objection(book: Book, left: Str) -> Text {
  var tried = copy book
  _ = sail_on(edit tried, left) catch refusal {
    expect tried == book
    return words.refusal(refusal)
  }

  ""
}

fn objection_on(left: Str) -> Text { objection(at_the_quay(), left) }

test objection_on {
  "2027-01-05" => ""
  "2026-12-01" => ""
  "2027-01-06" => "On that day, these terms of the contract aren't met: Fairtrade."
  "2027-01-08" => "On that day, these terms of the contract aren't met: Fairtrade."
  "2026-11-30" => "On that day, these terms of the contract aren't met: Received."
  "2025-12-31" => "On that day, these terms of the contract aren't met: Fairtrade, Received."
  "2027-01-09" => "The day it left can't be after today."
}

test "a shipment can't sail a bag short or over, with a reading missing, or twice" {
  var short = at_the_quay(), over = at_the_quay(), untested = at_the_quay()
  short.move_bags(2, 1, :lot(1), :stock)
  over.move_bags(2, 1, :stock, :lot(1))
  untested.correct(2, reading(delivery_in(untested, 2), :moisture, none))
  expect objection(each(short, over), "2027-01-05").ends_with("aren't met: Bags.")
  expect objection(untested, "2027-01-05").ends_with("aren't met: Average moisture.")
  expect objection(at_sea(), "2027-01-05").starts_with("S-1 has sailed")
}

// The same, for an older book with this mistake. D-03 and D-04 are in stock.
fn objection_with(was: Str, edited: Str) -> Text {
  var book = at_the_quay()
  for given in [sound(8, "WB-3"), sound(9, "WB-4")] { _ = book.receive(given) }
  saved = json.encode(book).replace(`,"issues":[]`, "")
  expect saved.contains(was)
  objection(json.decode<Book>(saved.replace(was, edited)), "2027-01-05")
    .replace(" Correct that before the shipment sails.", "")
}

test objection_with {
  "6250.0", "62500.0" => "D-01 has bags that don't average from 50 to 75 kg."
  "Amsterdam", ""     => "S-1 has no destination."
  "WB-2", "wb-1"      => "D-01 has the same waybill as D-02."
  "WB-3", "wb-2"      => "D-02 has the same waybill as D-03."
  "WB-4", "WB-3"      => ""
  "562.5", "5625.0"   => ""
}

test "no bag or lot leaves or joins a sailed shipment, which can't be edited or deleted" {
  var book = at_sea()
  (other, waiting) = (book.add_shipment(order(5)), book.add_lot(none))
  before = copy book
  expect book.move_bags(1, 1, :lot(1), :stock) fails Refusal.sailed(1)
  expect book.move_bags(2, 1, :stock, :lot(1)) fails Refusal.sailed(1)
  expect book.move_lot(1, each(none, some(other))) fails Refusal.sailed(1)
  expect book.move_lot(waiting, 1) fails Refusal.sailed(1)
  expect book.add_lot(1) fails Refusal.sailed(1)
  expect book.break_up_lot(1) fails Refusal.sailed(1)
  expect book.amend_shipment(1, order(200)) fails Refusal.sailed(1)
  expect book.remove_shipment(1) fails Refusal.sailed(1)
  swap = Swap { lot: 1, outgoing: 1, incoming: 2, bags: 1 }
  expect make_swaps(edit book, 1, [swap]) fails Refusal.sailed(1)
  expect book == before
}

test "a delivery with sailed bags stays, and keeps its waybill, count and weight" {
  var book = at_sea()
  id = each(1, 2)
  given = delivery_in(book, id)
  expect book.remove_delivery(id) fails Refusal.sailed_bags(1)
  for changed in [
    Delivery { ..given, waybill: given.waybill.lower_ascii() },
    Delivery { ..given, bags: given.bags + 1 },
    Delivery { ..given, weight: given.weight + 0.1 },
  ] {
    expect book.correct(id, changed) fails Refusal.sailed_bags(1)
  }

  expect book == at_sea()
  book.correct(id, Delivery { ..given, society: "Odo" })
  expect delivery_in(book, id).society == "Odo" and book.issues == at_sea().issues
}

test "filling offers just the bags that stayed behind, and they move as before" {
  var book = at_sea()
  id = book.add_shipment(Shipment { ..order(100), ships_on: day("2027-01-20") })
  lot = make_lot(edit book, id, plan_filling(book, id))
  expect cargo_of(book, id).map(part => (part.id, words.bag_numbers(part.ranges)))
    == [(2, "101–150")]
  book.break_up_lot(lot)
  expect book.holdings == at_sea().holdings
}

test "cancelling only marks the list, which outlasts its shipment and deliveries" {
  var book = at_sea()
  call_back(edit book)
  mark = Cancellation { day: day("2027-01-08"), reason: "Wrong readings" }
  marked: List<Issue> = [Issue { ..at_sea().issues[0], cancelled: mark }]
  expect book.issues == marked and not book.has_sailed(1)
  expect (book.holdings, book.lots, book.shipments)
    == (at_sea().holdings, at_sea().lots, at_sea().shipments)
  book.remove_shipment(1)
  book.remove_delivery(1)
  book.break_up_lot(1)
  expect book.issues == marked
}

test "each shipment counts its own issues, and only the list that was seen is cancelled" {
  var book = at_sea()
  call_back(edit book)
  expect call_back(edit book) fails Refusal.changed
  expect sail_on(edit book, "2027-01-05") == 2
  mark = Cancellation { day: day("2027-01-09"), reason: "Late" }
  expect book.cancel_sailing(at_sea().issues[0], mark) fails Refusal.changed
  other = book.add_shipment(order(50))
  _ = make_lot(edit book, other, plan_filling(book, other))
  expect sail_on(edit book, "2027-01-08", id: other) == 1
  expect book.issues.map(issue => issue.stands()) == [false, true, true]
}
