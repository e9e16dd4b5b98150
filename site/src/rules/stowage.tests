import json
import ./audit { read_backup }
import ./book { Refusal }
import ./fixtures { call_back, day, in_containers, sail_on, sealed, two_lots, unsealed }
import ./outline { lines_of }

test "a container moves no bag, and changes no status and no other lot" {
  var book = two_lots()
  book.stow(1, sealed)
  expect (book.stowage_of(1), book.stowage_of(2)) == (sealed, Stowage {})
  expect lines_of(book, day("2027-01-08")) == lines_of(two_lots(), day("2027-01-08"))
  book.stow(2, sealed)
  expect (book.stowage_of(1), book.stowage_of(2)) == (sealed, sealed)
  expect book.stow(3, sealed) fails Refusal.gone
}

test "the numbers stay with a lot wherever it or its bags go, and a new lot has neither" {
  var book = in_containers()
  book.move_bags(2, 50, :lot(2), :lot(1))
  book.move_bags(3, 50, :lot(2), :lot(book.add_lot(1)))
  book.move_lot(2, 2)
  expect (book.lots_in(1), book.lots_in(2)) == ([1, 3], [2])
  book.remove_shipment(2)
  book.move_lot(1, none)
  expect book.lots_in(none) == [1, 2]
  expect [1, 2, 3].map(lot => book.stowage_of(lot)) == [sealed, unsealed, Stowage {}]
  expect read_backup(json.encode(book)) == book
  book.break_up_lot(2)
  expect not json.encode(book).contains(unsealed.container)
}

test "a sailed lot's numbers are locked until its sailing is cancelled" {
  var book = in_containers()
  _ = sail_on(edit book, "2027-01-08")
  expect book.stow(2, sealed) fails Refusal.sailed(1)
  call_back(edit book)
  book.stow(2, sealed)
  expect book.stowage_of(2) == sealed
}

test "each issue keeps the numbers that its own shipment's lots had when it sailed" {
  var book = in_containers()
  book.stow(book.add_lot(2), sealed)
  _ = sail_on(edit book, "2027-01-08")
  call_back(edit book)
  book.stow(2, sealed)
  _ = sail_on(edit book, "2027-01-08")
  expect book.issues[0].stowage?.values() == some([sealed, unsealed])
  expect book.issues[1].stowage?.values() == some([sealed, sealed])
  expect read_backup(json.encode(book)) == book
}
