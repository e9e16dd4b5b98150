// Decides whether a shipment may sail, and draws up its packing list.
import time { Date }
import ./audit { first_flaw_aboard }
import ./book { Book, Refusal }
import ./contract { Shipment }
import ./issue { Issue, Voyage }
import ./packing { printed_claims }
import ./parcel { cargo_of }
import ./review { is_ready, unmet_terms }

// The list that the shipment gets if it left on `day`. Fails if it may not sail.
pub fn next_issue(book: Book, id: Int, voyage: Voyage, day: Date, today: Date) -> Issue {
  planned = book.shipments.get(id) else fail Refusal.gone
  book.refuse_if_sailed(id)
  if day > today { fail Refusal.after_today }
  (shipment, cargo) = (Shipment { ..planned, ships_on: day }, cargo_of(book, id))
  if first_flaw_aboard(book, id, cargo) is some(flaw) { fail Refusal.flawed(flaw) }
  if not is_ready(shipment, cargo) { fail Refusal.unmet(unmet_terms(shipment, cargo)) }
  Issue {
    id,
    number: book.issues.count(earlier => earlier.id == id) + 1,
    issued_on: today,
    voyage,
    shipment,
    cargo,
    claims: printed_claims(cargo, day),
    cancelled: none,
  }
}
