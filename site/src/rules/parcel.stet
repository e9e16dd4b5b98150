// A parcel is the bags of one delivery that are in one place. Every group is a list of them.
import ./book { Book, bags_of }
import ./delivery { BagCount, Delivery, Measure, tenths_of }
import ./holding {
  BagRange, Holding, Place, count_at, lists_bags_at, parts_add_up, share_at, weight_of,
}

// In tenths of a kilogram.
pub type Weight = Int where 1 <= it <= 100_000_000

// `id` is the delivery's.
pub data Parcel {
  id: Int,
  delivery: Delivery,
  place: Place,
  ranges: List<BagRange>,
  bags: BagCount,
  weight: Weight,
}

// This tells a parcel from every other in the book.
pub data ParcelKey { id: Int, place: Place }

pub fn Parcel.key(self) -> ParcelKey { ParcelKey { id: @id, place: @place } }

// The parcel has the delivery's record, and the count, weight and numbers of all its bags in that
// place.
pub spec fn is_part_of(part: Parcel, held: Holding) -> Bool {
  identical(part.delivery, held.delivery)
    and part.bags == count_at(held.runs, part.place)
    and part.weight == share_at(held.delivery, held.runs, part.place)
    and lists_bags_at(part.ranges, held.runs, part.place)
}

pub fn parcel_of(id: Int, held: Holding, place: Place) -> Parcel? {
  claim (result is not none) == any run in held.runs { run.place == place }
  claim if result is some(made) {
    made.id == id and made.place == place and is_part_of(made, held)
  }

  if not held.runs.any(run => run.place == place) { return none }
  Parcel {
    id,
    delivery: held.delivery,
    place,
    ranges: held.ranges_at(place),
    bags: held.bags_at(place),
    weight: held.weight_at(place),
  }
}

pub spec fn is_in_book(book: Book, part: Parcel) -> Bool {
  book.holdings.get(part.id) is some(held) and is_part_of(part, held)
}

pub spec fn times_found(parcels: [Parcel], id: Int, place: Place) -> Int {
  parcels.count(part => part.id == id and part.place == place)
}

pub spec fn parcels_due(book: Book, id: Int, place: Place) -> Int {
  if bags_of(book, id, place) > 0 { 1 } else { 0 }
}

// What a contract adds up. An average is a measure's `weighted` amount, divided by the weight.
pub type Amount = bags | weight | weighted(Measure)

pub spec fn amount_in(parcels: [Parcel], amount: Amount) -> Int {
  parcels.sum(part => match amount {
    :bags => Int(part.bags)
    :weight => Int(part.weight)
    :weighted(measure) => part.weight * tenths_of(part.delivery, measure)
  })
}

// The same, but from the book's own record of where the bags are.
pub spec fn amount_at(holdings: [Holding], place: Place, amount: Amount) -> Int {
  holdings.sum(held => match amount {
    :bags => count_at(held.runs, place)
    :weight => share_at(held.delivery, held.runs, place)
    :weighted(measure) =>
      share_at(held.delivery, held.runs, place) * tenths_of(held.delivery, measure)
  })
}

pub spec fn amount_aboard(book: Book, shipment: Int, amount: Amount) -> Int {
  book.lots.keys()
    .filter(lot => is_in_shipment(book, :lot(lot), shipment))
    .sum(lot => amount_at(book.holdings.values(), :lot(lot), amount))
}

pub spec fn is_in_shipment(book: Book, place: Place, shipment: Int) -> Bool {
  place is :lot(lot) and book.lots.get(lot)?.shipment == shipment
}

pub fn parcels_at(book: Book, place: Place) -> List<Parcel> {
  // There's one parcel for each delivery that has bags here, and no other.
  claim every part in result { part.place == place and is_in_book(book, part) }
  claim every id: Int {
    times_found(result, id, place) == parcels_due(book, id, place)
  }

  claim every amount: Amount {
    amount_in(result, amount) == amount_at(book.holdings.values(), place, amount)
  }

  claim every _, held in book.holdings {
    every run in held.runs {
      if run.place == place {
        any found in result { identical(found.delivery, held.delivery) }
      }
    }
  }

  var parcels = List<Parcel>()
  spec var done = 0
  for id, held in book.holdings {
    // `done` counts the deliveries that have been looked at.
    invariant done == book.holdings.size - _rest.size()
    invariant every amount: Amount {
      amount_in(parcels, amount) == amount_at(book.holdings.values()[..done], place, amount)
    }

    spec done += 1
    if parcel_of(id, held, place) is some(found) { parcels.push(found) }
  }

  parcels
}

// There's one parcel for each part of a delivery that's in the shipment's lots, and no other.
pub spec fn is_cargo_of(book: Book, shipment: Int, parcels: [Parcel]) -> Bool {
  (every part in parcels {
    is_in_shipment(book, part.place, shipment) and is_in_book(book, part)
  })
    and every id: Int {
      every place: Place {
        times_found(parcels, id, place)
          == if is_in_shipment(book, place, shipment) { parcels_due(book, id, place) } else { 0 }
      }
    }
}

// All that's in a shipment, lot by lot.
pub fn cargo_of(book: Book, shipment: Int) -> List<Parcel> {
  claim is_cargo_of(book, shipment, result)
  claim every amount: Amount {
    amount_in(result, amount) == amount_aboard(book, shipment, amount)
  }

  claim every _, held in book.holdings {
    if is_aboard(book, held, shipment) {
      any found in result { identical(found.delivery, held.delivery) }
    }
  }

  claim every part in result {
    book.holdings.get(part.id) is some(held) and is_aboard(book, held, shipment)
  }

  lots = book.lots_in(shipment)
  var cargo = List<Parcel>()
  for at, lot in lots {
    invariant every part in cargo {
      is_in_shipment(book, part.place, shipment) and is_in_book(book, part)
    }

    invariant every id: Int {
      every place: Place {
        times_found(cargo, id, place)
          == if place is :lot(done) and lots[..at].has(done) {
            parcels_due(book, id, place)
          } else {
            0
          }
      }
    }

    invariant every amount: Amount {
      amount_in(cargo, amount)
        == lots[..at].sum(done => amount_at(book.holdings.values(), :lot(done), amount))
    }

    cargo.append(parcels_at(book, :lot(lot)))
  }

  // A delivery that's aboard has a run in one of these lots, and so has a parcel.
  prove lots == book.lots.keys().filter(lot => is_in_shipment(book, :lot(lot), shipment))
  prove every id, held in book.holdings {
    every run in held.runs {
      if is_in_shipment(book, run.place, shipment) { times_found(cargo, id, run.place) == 1 }
    }
  }

  prove every id, held in book.holdings {
    every run in held.runs {
      if is_in_shipment(book, run.place, shipment) {
        any part in cargo { part.id == id }
      }
    }
  }

  prove every id, held in book.holdings {
    if is_aboard(book, held, shipment) {
      any part in cargo { part.id == id }
    }
  }

  cargo
}

// Whether even one of a delivery's bags is in the shipment.
pub spec fn is_aboard(book: Book, held: Holding, shipment: Int) -> Bool {
  any run in held.runs { is_in_shipment(book, run.place, shipment) }
}

// The parcels that one delivery is split into.
pub fn parts_of(book: Book, id: Int) -> List<Parcel> {
  claim if book.holdings.get(id) is some(whole) {
    result.sum(part => Int(part.bags)) == whole.delivery.bags
      and result.sum(part => Int(part.weight)) == whole.delivery.weight.units
      and every part in result { part.id == id and is_part_of(part, whole) }
  } else {
    result.is_empty()
  }

  held = book.holdings.get(id) else return []
  places = held.places()
  proof parts_add_up(held, places)
  var parts = List<Parcel>()
  for at, place in places {
    invariant parts.sum(part => Int(part.bags))
      == places[..at].sum(done => count_at(held.runs, done))
    invariant parts.sum(part => Int(part.weight))
      == places[..at].sum(done => share_at(held.delivery, held.runs, done))

    parts.push(parcel_of(id, held, place) else panic("each of its places has some bags"))
  }

  parts
}

pub fn total_bags(parcels: [Parcel]) -> Int { parcels.sum(part => Int(part.bags)) }

pub fn total_weight(parcels: [Parcel]) -> Int { parcels.sum(part => Int(part.weight)) }

// The bags that a move of this many would take, and those that it would leave.
pub fn Parcel.split(self, count: Int) -> (List<Parcel>, List<Parcel>) {
  var taken = List<BagRange>(), kept = List<BagRange>(), left = count
  for range in @ranges {
    cut = min(range.first + left, range.last + 1)
    if cut > range.first { taken.push(BagRange { first: range.first, last: cut - 1 }) }
    if cut <= range.last { kept.push(BagRange { first: cut, last: range.last }) }
    left -= cut - range.first
  }

  (@only(taken), @only(kept))
}

pub fn Parcel.first(self, count: Int) -> List<Parcel> { @split(count).0 }

// What `first` would weigh. A search asks this too often to make the parcel each time.
pub fn Parcel.weight_of_first(self, count: Int) -> Int {
  if count >= @bags { return @weight }
  var weight = 0, left = count
  for range in @ranges {
    last = min(range.first - 1 + left, range.last)
    weight += @delivery.weight_of_first(last) - @delivery.weight_of_first(range.first - 1)
    left -= last - (range.first - 1)
  }

  weight
}

// A parcel can't be empty, so this is a list of one or none.
fn Parcel.only(self, ranges: [BagRange]) -> List<Parcel> {
  if ranges.is_empty() { return [] }
  bags = ranges.sum(range => range.last - range.first + 1)
  [Parcel { ..self, ranges, bags, weight: weight_of(@delivery, ranges) }]
}
