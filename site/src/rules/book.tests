import json
import ./fixtures { order, place_of, sound }

// Delivery 1 has 25 of its 40 bags in lot 1, which is in shipment 1.
fn split_book() -> Book {
  var book = Book()
  lot = book.add_lot(book.add_shipment(order(25)))
  book.move_bags(book.receive(sound(40)), 25, :stock, :lot(lot))
  book
}

fn Book.bags_at(self, place: Place) -> Int { @holdings.values().sum(held => held.bags_at(place)) }

test "a move that can't be made is refused" {
  var book = split_book()
  expect book.move_bags(1, 16, :stock, :lot(1)) fails Refusal.too_few_bags
  expect book.move_bags(1, 0, :stock, :lot(1)) fails Refusal.too_few_bags
  expect book.move_bags(1, 5, :stock, :lot(2)) fails Refusal.gone
  expect book.move_bags(2, 5, :stock, :lot(1)) fails Refusal.gone
  expect book.move_bags(1, 5, :stock, :stock) fails Refusal.same_place
  expect book == split_book()
}

test "removing a shipment keeps its lots, and breaking up a lot returns its bags" {
  var book = split_book()
  book.remove_shipment(1)
  expect book.lots_in(none) == [1] and book.bags_at(:lot(1)) == 25
  book.break_up_lot(1)
  expect book.bags_at(:stock) == 40
  expect book.add_lot(none) == 2
}

test "a waybill is entered only once" {
  var book = split_book()
  expect book.receive(sound(5, "wb-1")) fails Refusal.waybill_taken("wb-1")
  second = book.receive(sound(5, "WB-2"))
  expect book.correct(second, sound(5, "WB-1")) fails Refusal.waybill_taken("WB-1")
}

test "a waybill that only looks the same isn't new either" {
  var book = Book()
  _ = book.receive(sound(5, "Ɔ 1"))
  again = each("Ɔ 1\u{200e}", "Ɔ\u{a0}1", "Ɔ  1", "ɔ 1")
  expect book.receive(sound(5, again)) fails Refusal.waybill_taken(_)
}

test "a count is corrected only while the bags are together" {
  var book = split_book()
  expect book.correct(1, sound(41)) fails Refusal.count_of_split_delivery
  book.correct(1, Delivery { ..sound(40), society: "Odo" })
  expect book.bags_at(:lot(1)) == 25
  book.move_bags(1, 15, :stock, :lot(1))
  book.correct(1, sound(41))
  expect book.bags_at(:lot(1)) == 41
}

test "a saved book reads back, unless its bags don't add up or are stranded" {
  saved = json.encode(split_book())
  expect json.try_decode<Book>(saved) == split_book()
  expect json.try_decode<Book>(saved.replace(`"bags":15`, `"bags":16`)) is none
  expect json.try_decode<Book>(saved.replace(`"lot":1`, `"lot":2`)) is none
}

test "some other JSON file isn't taken for an empty book" {
  expect json.try_decode<Book>(`{"name":"something else"}`) is none
}

type Id = Int where 0 <= it <= 3

type Step =
  | move(Id, u8, Id, Id)
  | add_lot(Id?)
  | move_lot(Id, Id?)
  | break_up(Id)
  | remove_shipment(Id)

fn Book.take_step(edit self, step: Step) {
  match step {
    :move(id, bags, from, to) => @move_bags(id, bags, place_of(from), place_of(to))
    :add_lot(shipment) => _ = @add_lot(shipment)
    :move_lot(lot, shipment) => @move_lot(lot, shipment)
    :break_up(lot) => @break_up_lot(lot)
    :remove_shipment(id) => @remove_shipment(id)
  }
}

test "after any regrouping, a count of the stock and the lots finds every bag" (steps: List<Step>) {
  var book = split_book()
  _ = book.receive(sound(7, "WB-2"))
  for step in steps {
    book.take_step(step) catch Refusal(_) { continue }
    lots = book.lots_in(none) + book.shipments.keys().flat_map(id => book.lots_in(id))
    expect book.bags_at(:stock) + lots.sum(lot => book.bags_at(:lot(lot))) == 47
  }
}
