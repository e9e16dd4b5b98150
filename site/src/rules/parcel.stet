// A parcel is the bags of one delivery that are in one place. Every group is a list of them.
import ./book { Book }
import ./delivery { BagCount, Delivery }
import ./holding {
  BagRange, Holding, Place, count_at, lists_bags_at, parts_add_up, share_at, weight_of,
}

// In tenths of a kilogram.
pub type Weight = Int where 1 <= it <= 100_000_000

// `id` is the delivery's.
pub data Parcel {
  id: Int,
  delivery: Delivery,
  place: Place,
  ranges: List<BagRange>,
  bags: BagCount,
  weight: Weight,
}

// The parcel has the delivery's record, and the count, weight and numbers of all its bags in that
// place.
pub spec fn is_part_of(part: Parcel, held: Holding) -> Bool {
  identical(part.delivery, held.delivery)
    and part.bags == count_at(held.runs, part.place)
    and part.weight == share_at(held.delivery, held.runs, part.place)
    and lists_bags_at(part.ranges, held.runs, part.place)
}

pub fn parcel_of(id: Int, held: Holding, place: Place) -> Parcel? {
  claim (result is not none) == any run in held.runs { run.place == place }
  claim if result is some(made) {
    made.id == id and made.place == place and is_part_of(made, held)
  }

  if not held.runs.any(run => run.place == place) { return none }
  Parcel {
    id,
    delivery: held.delivery,
    place,
    ranges: held.ranges_at(place),
    bags: held.bags_at(place),
    weight: held.weight_at(place),
  }
}

pub fn parcels_at(book: Book, place: Place) -> List<Parcel> {
  claim every _, held in book.holdings {
    every run in held.runs {
      if run.place == place {
        any found in result { identical(found.delivery, held.delivery) }
      }
    }
  }

  var parcels = List<Parcel>()
  for id, held in book.holdings {
    if parcel_of(id, held, place) is some(found) { parcels.push(found) }
  }

  parcels
}

// All that's in a shipment, lot by lot.
pub fn cargo_of(book: Book, shipment: Int) -> List<Parcel> {
  claim every _, held in book.holdings {
    if is_aboard(book, held, shipment) {
      any found in result { identical(found.delivery, held.delivery) }
    }
  }

  book.lots_in(shipment).flat_map(lot => parcels_at(book, :lot(lot)))
}

// Whether even one of a delivery's bags is in the shipment.
pub spec fn is_aboard(book: Book, held: Holding, shipment: Int) -> Bool {
  any run in held.runs {
    run.place is :lot(lot) and book.lots.get(lot)?.shipment == shipment
  }
}

// The parcels that one delivery is split into.
pub fn parts_of(book: Book, id: Int) -> List<Parcel> {
  claim if book.holdings.get(id) is some(whole) {
    result.sum(part => Int(part.bags)) == whole.delivery.bags
      and result.sum(part => Int(part.weight)) == whole.delivery.weight.units
      and every part in result { part.id == id and is_part_of(part, whole) }
  } else {
    result.is_empty()
  }

  held = book.holdings.get(id) else return []
  places = held.places()
  proof parts_add_up(held, places)
  var parts = List<Parcel>()
  for at, place in places {
    invariant parts.sum(part => Int(part.bags))
      == places[..at].sum(done => count_at(held.runs, done))
    invariant parts.sum(part => Int(part.weight))
      == places[..at].sum(done => share_at(held.delivery, held.runs, done))

    parts.push(parcel_of(id, held, place) else panic("each of its places has some bags"))
  }

  parts
}

pub fn total_bags(parcels: [Parcel]) -> Int { parcels.sum(part => Int(part.bags)) }

pub fn total_weight(parcels: [Parcel]) -> Int { parcels.sum(part => Int(part.weight)) }

// The bags that a move of this many would take, and those that it would leave.
pub fn Parcel.split(self, count: Int) -> (List<Parcel>, List<Parcel>) {
  var taken = List<BagRange>(), kept = List<BagRange>(), left = count
  for range in @ranges {
    cut = min(range.first + left, range.last + 1)
    if cut > range.first { taken.push(BagRange { first: range.first, last: cut - 1 }) }
    if cut <= range.last { kept.push(BagRange { first: cut, last: range.last }) }
    left -= cut - range.first
  }

  (@only(taken), @only(kept))
}

pub fn Parcel.first(self, count: Int) -> List<Parcel> { @split(count).0 }

// A parcel can't be empty, so this is a list of one or none.
fn Parcel.only(self, ranges: [BagRange]) -> List<Parcel> {
  if ranges.is_empty() { return [] }
  bags = ranges.sum(range => range.last - range.first + 1)
  [Parcel { ..self, ranges, bags, weight: weight_of(@delivery, ranges) }]
}
