// Defines what must hold of a sailing, whatever is done to the book afterward. Other files' claims
// use these definitions, and the two lemmas at the end say what follows from them.
import ./book { Book, is_same_lot, where_is }
import ./issue { Issue }
import ./packing { times_packed }
import ./parcel { is_aboard, is_in_shipment }
import ./stowage { Stowage }

// Every list is still there, in its place and as it was. One that stood may have gained a mark.
pub spec fn keeps_every_list(before: Book, after: Book) -> Bool {
  after.issues.size >= before.issues.size and every at, was in before.issues {
    identical(after.issues[at], was)
      or (was.cancelled is none
        and identical(after.issues[at], Issue { ..was, cancelled: after.issues[at].cancelled }))
  }
}

// The shipment has the same details and lots, with the same numbered bags, containers and seals.
// Each of its deliveries is still there, with the same waybill, count and weight.
spec fn is_left_alone(before: Book, after: Book, id: Int) -> Bool {
  after.shipments.get(id) == before.shipments.get(id)
    and (every lot: Int {
      if is_in_shipment(before, :lot(lot), id) or is_in_shipment(after, :lot(lot), id) {
        is_same_lot(before, after, lot)
      }
    })
    and every number, was in before.holdings {
      if is_aboard(before, was, id) {
        after.holdings.get(number) is some(now)
          and now.delivery.waybill == was.delivery.waybill
          and now.delivery.bags == was.delivery.bags
          and now.delivery.weight == was.delivery.weight
      }
    }
}

pub spec fn keeps_what_has_sailed(before: Book, after: Book) -> Bool {
  every id: Int {
    if before.has_sailed(id) { is_left_alone(before, after, id) }
  }
}

pub spec fn has_bag(book: Book, shipment: Int, delivery: Int, number: Int) -> Bool {
  where_is(book, delivery, number) is some(place) and is_in_shipment(book, place, shipment)
}

// Each numbered bag that the book has in the shipment is on the list once, and no other bag is.
pub spec fn is_as_listed(book: Book, issue: Issue) -> Bool {
  every delivery: Int {
    every number: Int {
      times_packed(issue.cargo, delivery, number)
        == if has_bag(book, issue.id, delivery, number) { 1 } else { 0 }
    }
  }
}

// The list has the container and seal of each of the shipment's lots. An older list has neither.
pub spec fn is_stowed_as_listed(book: Book, issue: Issue) -> Bool {
  every id, lot in book.lots {
    if lot.shipment == issue.id { lot.stowage == (issue.stowage?.get(id) else Stowage {}) }
  }
}

// A new sailing and a restored backup are as listed, and every change keeps what has sailed.
pub proof fn a_sailing_stays_as_listed(before: Book, after: Book, issue: Issue) {
  require before.issues.has(issue), issue.cancelled is none, keeps_what_has_sailed(before, after)
  claim if is_as_listed(before, issue) { is_as_listed(after, issue) }
  claim if is_stowed_as_listed(before, issue) { is_stowed_as_listed(after, issue) }
}

// Swaps and fillings draw only on stock, and a list has only the bags of its own shipment.
pub proof fn no_bag_sails_twice(book: Book, issue: Issue, other: Issue, id: Int, number: Int) {
  require is_as_listed(book, issue), times_packed(issue.cargo, id, number) > 0
  claim where_is(book, id, number) != some(:stock)
  claim if other.id != issue.id and is_as_listed(book, other) {
    times_packed(other.cargo, id, number) == 0
  }
}
