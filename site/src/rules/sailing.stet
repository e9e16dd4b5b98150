// Decides whether a shipment may sail, and draws up its packing list.
import time { Date }
import ./audit { first_flaw_aboard, has_no_mistake_aboard }
import ./book { Book, Refusal }
import ./claims { is_true_of_every_bag }
import ./contract { Shipment }
import ./issue { Issue, Voyage }
import ./packing { each_bag_is_in_one_row, printed_claims, times_packed }
import ./parcel { cargo_of, is_cargo_of }
import ./review { is_fit_to_sail, status_of, the_status_is_true_of_the_book, unmet_terms }
import ./sailing_specs { has_bag, is_as_listed, is_stowed_as_listed }

// The list has the shipment's own cargo, which met the contract on the day it left.
pub spec fn is_next_issue(
  book: Book,
  issue: Issue,
  id: Int,
  voyage: Voyage,
  day: Date,
  today: Date,
) -> Bool {
  book.shipments.get(id) is some(planned)
    and issue.shipment == Shipment { ..planned, ships_on: day }
    and (issue.id, issue.voyage, issue.issued_on) == (id, voyage, today)
    and issue.number == book.issues.count(earlier => earlier.id == id) + 1
    and issue.stands()
    and is_cargo_of(book, id, issue.cargo)
    and issue.stowage is not none
    and is_stowed_as_listed(book, issue)
    and may_sail(book, id, day, today)
    and every said in issue.claims { is_true_of_every_bag(said, issue.cargo, day) }
}

spec fn may_sail(book: Book, id: Int, day: Date, today: Date) -> Bool {
  book.shipments.get(id) is some(planned)
    and not book.has_sailed(id)
    and day <= today
    and is_fit_to_sail(book, id, Shipment { ..planned, ships_on: day })
    and has_no_mistake_aboard(book, id)
}

// The list that the shipment gets if it left on `day`. Fails if it may not sail.
pub fn next_issue(book: Book, id: Int, voyage: Voyage, day: Date, today: Date) -> Issue {
  claim succeeds == may_sail(book, id, day, today)
  claim if succeeds {
    is_next_issue(book, result, id, voyage, day, today) and is_as_listed(book, result)
  }

  planned = book.shipments.get(id) else fail Refusal.gone
  book.refuse_if_sailed(id)
  if day > today { fail Refusal.after_today }
  (shipment, cargo) = (Shipment { ..planned, ships_on: day }, cargo_of(book, id))
  if first_flaw_aboard(book, id) is some(flaw) { fail Refusal.flawed(flaw) }
  proof the_status_is_true_of_the_book(book, id, shipment)
  if status_of(shipment, cargo) != :ready { fail Refusal.unmet(unmet_terms(shipment, cargo)) }
  prove every delivery: Int {
    every number: Int {
      times_packed(cargo, delivery, number)
        == if has_bag(book, id, delivery, number) { 1 } else { 0 }
    }
  } by {
    each_bag_is_in_one_row(book, id, delivery, number)
  }

  Issue {
    id,
    number: book.issues.count(earlier => earlier.id == id) + 1,
    issued_on: today,
    voyage,
    shipment,
    cargo,
    claims: printed_claims(cargo, day),
    stowage: book.stowage_in(id),
    cancelled: none,
  }
}
