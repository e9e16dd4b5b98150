import ./fixtures { loaded, order, sound }

// Delivery 1 has bags 1 to 4 in shipment 2, and its other six in shipment 1. Delivery 2 is in
// stock.
fn shared_delivery() -> Book {
  var book = loaded(order(6), [sound(10)], [sound(8)])
  lot = book.add_lot(book.add_shipment(order(4)))
  book.move_bags(1, 4, :lot(1), :lot(lot))
  book
}

test "a swap leaves the same delivery's bags in another shipment, numbers and all" {
  var book = shared_delivery()
  make_swaps(edit book, 1, [Swap { lot: 1, outgoing: 1, incoming: 2, bags: 5 }])
  expect cargo_of(book, 1).map(part => (part.id, Int(part.bags))) == [(1, 1), (2, 5)]
  expect cargo_of(book, 2) == cargo_of(shared_delivery(), 2)
}

test "a swap can't reach into another shipment" {
  var book = shared_delivery()
  expect make_swaps(edit book, 1, [
    Swap { lot: 2, outgoing: 1, incoming: 2, bags: 1 },
  ]) fails Refusal.gone
  expect make_swaps(edit book, 1, [
    Swap { lot: 1, outgoing: 1, incoming: 2, bags: 7 },
  ]) fails Refusal.too_few_bags
}
