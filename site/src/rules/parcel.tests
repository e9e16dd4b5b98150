import ./delivery { Tenths, max_bags }
import ./fixtures { loaded, order, sound }

// An older saved book can have any weight from 1 kg a bag up to this.
const max_kilograms = 10_000_000

test "the lightest and the heaviest deliveries split without losing any weight" {
  weight = each(max_bags * 10, max_bags * 11 - 1, max_kilograms * 10 - 1, max_kilograms * 10)
  var book = loaded(order(1), [], [Delivery { ..sound(max_bags), weight: Tenths.units(weight) }])
  book.move_bags(1, each(1, max_bags - 1, max_bags), :stock, :lot(1))
  expect total_weight(cargo_of(book, 1)) + total_weight(parcels_at(book, :stock)) == weight
}

test "a split foretells the numbers and weights that the move will give" (extra: u8) {
  uneven = Delivery { ..sound(7), weight: Tenths.units(4375 + Int(extra)) }
  var book = loaded(order(1), [], [uneven])

  // This leaves bags 1, 2, 5, 6 and 7 in stock.
  aside = Place.lot(book.add_lot(none))
  book.move_bags(1, 4, :stock, aside)
  book.move_bags(1, 2, aside, :stock)
  count = each(1..=5)
  (taken, kept) = parcels_at(book, :stock)[0].split(count)
  expect parcels_at(book, :stock)[0].weight_of_first(count) == total_weight(taken)
  book.move_bags(1, count, :stock, :lot(1))
  expect cargo_of(book, 1) == taken.map(part => Parcel { ..part, place: :lot(1) })
  expect parcels_at(book, :stock) == kept
}

test "a cargo has both of a delivery's parts that are aboard, and none that's elsewhere" {
  var book = loaded(order(3), [], [sound(15)])
  shipments: List<Int?> = [1, book.add_shipment(order(3)), none]
  book.move_bags(1, 1, :stock, :lot(1))
  for at, shipment in shipments {
    book.move_bags(1, at + 2, :stock, :lot(book.add_lot(shipment)))
  }

  expect cargo_of(book, 1).map(part => (part.place, part.ranges))
    == [(:lot(1), [BagRange { first: 1, last: 1 }]), (:lot(2), [BagRange { first: 2, last: 3 }])]
  expect cargo_of(book, 3).is_empty()
}
