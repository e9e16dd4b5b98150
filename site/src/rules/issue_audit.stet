// Finds an issued list that no sailing would have made, in a book that came from a file.
import ./audit { Flaw, Slip, slip_in_delivery, slip_in_shipment }
import ./book { Book }
import ./holding { BagRange, times_listed }
import ./issue { Issue }
import ./packing { each_bag_is_in_one_row, times_packed }
import ./parcel { Parcel, cargo_of }
import ./review { is_ready, meets_contract }
import ./sailing_specs { has_bag, is_as_listed, is_stowed_as_listed }
import ./spelling { looks_blank }
import ./stowage { Stowage }

pub fn first_flawed_issue(book: Book) -> Flaw? {
  claim book.issues.size > 0 or result is none
  claim if result is none {
    every issue in book.issues {
      meets_contract(issue.shipment, issue.cargo)
        and if issue.stands() {
          is_as_listed(book, issue) and is_stowed_as_listed(book, issue)
        }
    }
  }

  for at, issue in book.issues {
    if issue.stands() and not agrees_with(book, issue) { return :unlike_its_list(issue.id) }
    if slip_in_issue(issue, book.issues[..at]) is some(slip) {
      return :issue(issue.id, issue.number, slip)
    }
  }

  none
}

fn slip_in_issue(issue: Issue, earlier: [Issue]) -> Slip? {
  (shipment, cargo) = (issue.shipment, issue.cargo)
  if looks_blank(issue.voyage.vessel) { return :blank("vessel") }
  if looks_blank(issue.voyage.bill) { return :blank("bill of lading") }
  if issue.cancelled is some(mark) and looks_blank(mark.reason) {
    return :blank("reason for its cancellation")
  }

  if issue.number != earlier.count(other => other.id == issue.id) + 1
      or earlier.any(other => other.id == issue.id and other.stands()) {
    return :out_of_turn
  }

  if shipment.ships_on > issue.issued_on { return :issued_before_sailing }
  if slip_in_shipment(shipment) is some(slip) { return slip }
  for part in cargo {
    if slip_in_delivery(part.delivery) is some(slip) { return slip }
  }

  if not is_ready(shipment, cargo) { return :unmet_contract }

  // A list keeps its region and grade, even if the tables that gave them are corrected one day.
  for said in issue.claims {
    if said is not (:region(_) | :grade(_)) and not said.survives(cargo, shipment.ships_on) {
      return :false_claim
    }
  }

  none
}

// The book has the shipment as it's listed, with the very same bags, containers and seals.
fn agrees_with(book: Book, issue: Issue) -> Bool {
  claim if result {
    is_as_listed(book, issue) and is_stowed_as_listed(book, issue)
  }

  if book.lots.any(
    (id, lot) => lot.shipment == issue.id
      and lot.stowage != (issue.stowage?.get(id) else Stowage {})
  ) {
    return false
  }

  cargo = cargo_of(book, issue.id)
  if book.shipments.get(issue.id) != issue.shipment or cargo.size != issue.cargo.size {
    return false
  }

  for at, part in cargo {
    invariant every id: Int {
      every number: Int {
        times_packed(issue.cargo[..at], id, number) == times_packed(cargo[..at], id, number)
      }
    }

    if not are_same_bags(part, issue.cargo[at]) { return false }
  }

  prove every id: Int {
    every number: Int {
      times_packed(cargo, id, number) == if has_bag(book, issue.id, id, number) { 1 } else { 0 }
    }
  } by {
    each_bag_is_in_one_row(book, issue.id, id, number)
  }

  true
}

fn are_same_bags(part: Parcel, listed: Parcel) -> Bool {
  (part.id, part.place, part.bags, part.weight)
      == (listed.id, listed.place, listed.bags, listed.weight)
    and part.delivery.is_same_load(listed.delivery)
    and joined(part.ranges) == joined(listed.ranges)
}

// A file that was mended by hand can have "1–4, 5–9", which the delivery's next move makes "1–9".
fn joined(ranges: [BagRange]) -> List<BagRange> {
  claim every number: Int { times_listed(result, number) == times_listed(ranges, number) }

  var whole = List<BagRange>()
  for range in ranges {
    if whole.last() is some(before)
        and before.first <= before.last < range.first <= range.last
        and before.last + 1 == range.first {
      whole[whole.size - 1].last = range.last
    } else {
      whole.push(range)
    }
  }

  whole
}
