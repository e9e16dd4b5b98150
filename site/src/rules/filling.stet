// Fills a short shipment from stock.
import ./book { Book, Lot, bags_of, has_same_bags, is_same_lot, is_untouched }
import ./parcel { Parcel, total_bags }
import ./suggestions { situation_of }

// Picks stock until the count is reached, or nothing that's left would keep the averages within
// their limits. Damp cocoa that's passed over at first is tried again once drier cocoa is in.
pub fn plan_filling(book: Book, id: Int) -> List<Parcel> {
  var now = situation_of(book, id) else return []
  var offers = now.stock.sorted_by(offered => now.cost_of(offered))
  var picked = List<Parcel>(), wanted = now.shipment.contract.bags - total_bags(now.cargo)
  while wanted > 0 {
    at = offers.find_where(it => now.is_no_worse(now.excess_after([], it.first(wanted)))) else break
    taken = offers.remove(at).first(wanted)
    now.excess = now.excess_after([], taken)
    wanted -= total_bags(taken)
    picked.append(taken)
  }

  picked
}

spec fn bags_listed(parcels: [Parcel], id: Int) -> Int {
  parcels.sum(part => if part.id == id { Int(part.bags) } else { 0 })
}

// The lot holds just these parcels' bags, and the stock has lost just those.
spec fn is_packed(before: Book, after: Book, lot: Int, parcels: [Parcel]) -> Bool {
  every id: Int {
    bags_of(after, id, :lot(lot)) == bags_listed(parcels, id)
      and bags_of(after, id, :stock) == bags_of(before, id, :stock) - bags_listed(parcels, id)
  }
}

// Makes a new lot of these parcels from stock.
pub fn pack_lot(edit book: Book, shipment: Int?, parcels: [Parcel]) -> Int {
  claim has_same_bags(old book, book)
  claim if succeeds {
    not (old book).lots.has(result)
      and book.lots.get(result) == Lot { shipment }
      and is_packed(old book, book, result, parcels)
  }

  // No lot that was there already changes, and nor does a delivery that isn't listed.
  claim every other, _ in (old book).lots { is_same_lot(old book, book, other) }
  claim every id: Int {
    parcels.any(part => part.id == id) or is_untouched(old book, book, id)
  }

  claim identical(book.shipments, (old book).shipments)

  lot = book.add_lot(shipment)
  for part in parcels {
    invariant has_same_bags(old book, book)

    book.move_bags(part.id, part.bags, :stock, :lot(lot))
  }

  lot
}
