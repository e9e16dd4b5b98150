// Fills a short shipment from stock.
import ./book { Book }
import ./parcel { Parcel, total_bags }
import ./situation { Situation, situation_of }

// Picks stock until the count is reached, or not one more bag would keep the averages within their
// limits. Damp cocoa that's passed over at first is tried again once drier cocoa is in. To split
// few deliveries, it begins on part of one only when no other will do.
pub fn plan_filling(book: Book, id: Int) -> List<Parcel> {
  var now = situation_of(book, id) else return []
  var offers = now.stock.sorted_by(offered => now.cost_of(offered)), remainders = List<Parcel>()
  var counts = Map<Int, Int>(), wanted = now.shipment.contract.bags - total_bags(now.cargo)
  while wanted > 0 {
    offered = if remainders.find_where(it => fits(now, it, 1)) is some(at) {
      remainders.remove(at)
    } else if offers.find_where(it => fits(now, it, wanted)) is some(at) {
      offers.remove(at)
    } else {
      offers.remove(offers.find_where(it => fits(now, it, 1)) else break)
    }

    bags = most_that_fit(now, offered, wanted)
    for edit average in now.averages { average.pull = average.pull_with(offered, bags) }
    remainders.append(offered.split(bags).1)
    counts.get_or_insert(offered.id, 0) += bags
    wanted -= bags
  }

  stock = Map.of(now.stock, part => (part.id, part))
  var picked = List<Parcel>()
  for delivery, bags in counts {
    picked.append((stock.get(delivery) else panic("it was picked from stock")).first(bags))
  }

  picked
}

// No average goes over its limit, or further over it.
fn fits(now: Situation, offered: Parcel, bags: Int) -> Bool {
  now.averages.all(it => it.pull_with(offered, bags).is_no_worse_than(it.pull))
}

// One bag is known to fit. Each pulls the same way, so if some number fit, then so do fewer.
fn most_that_fit(now: Situation, offered: Parcel, wanted: Int) -> Int {
  var low = 1, high = min(Int(offered.bags), wanted)
  if fits(now, offered, high) { return high }
  while low < high {
    middle = (low + high + 1) / 2
    if fits(now, offered, middle) { low = middle } else { high = middle - 1 }
  }

  low
}
