// Fills a short shipment from stock.
import ./book { Book, has_same_bags }
import ./parcel { Parcel, total_bags }
import ./suggestions { situation_of }

// Picks stock until the count is reached, or nothing that's left would keep the averages within
// their limits. Damp cocoa that's passed over at first is tried again once drier cocoa is in.
pub fn plan_filling(book: Book, id: Int) -> List<Parcel> {
  var now = situation_of(book, id) else return []
  var offers = now.stock.sorted_by(offered => now.cost_of(offered))
  var picked = List<Parcel>(), wanted = now.shipment.contract.bags - total_bags(now.cargo)
  while wanted > 0 {
    at = offers.find_where(it => now.is_no_worse(now.excess_after([], it.first(wanted)))) else break
    taken = offers.remove(at).first(wanted)
    now.excess = now.excess_after([], taken)
    wanted -= total_bags(taken)
    picked.append(taken)
  }

  picked
}

// Makes a new lot of these parcels from stock.
pub fn pack_lot(edit book: Book, shipment: Int?, parcels: [Parcel]) -> Int {
  claim has_same_bags(old book, book)

  lot = book.add_lot(shipment)
  for part in parcels {
    invariant has_same_bags(old book, book)

    book.move_bags(part.id, part.bags, :stock, :lot(lot))
  }

  lot
}
