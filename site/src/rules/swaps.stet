// A swap trades bags in a shipment for as many from stock. The search for good ones is in
// suggestions.stet, and whatever that proposes has to pass the check here.
import ./book { Book, Refusal, has_same_bags }
import ./contract { Shipment }
import ./parcel { Parcel, cargo_of, total_bags }
import ./review { terms_of }

pub data Swap { lot: Int, outgoing: Int, incoming: Int, bags: Int }

pub fn Swap.carry_out(self, edit book: Book) {
  claim has_same_bags(old book, book)

  book.move_bags(@outgoing, @bags, :lot(@lot), :stock)
  book.move_bags(@incoming, @bags, :stock, :lot(@lot))
}

// Makes all the swaps or none of them. The book may have changed since they were suggested.
pub fn make_swaps(edit book: Book, id: Int, swaps: [Swap]) {
  claim has_same_bags(old book, book)
  claim if fails { identical(book, old book) }

  shipment = book.shipments.get(id) else fail Refusal.gone
  var trial = copy book
  for swap in swaps {
    invariant has_same_bags(book, trial)

    if not book.lots_in(id).has(swap.lot) { fail Refusal.gone }
    swap.carry_out(edit trial)
  }

  if not does_no_harm(shipment, cargo_of(book, id), cargo_of(trial, id)) {
    fail Refusal.harmful_swap
  }

  book = trial
}

fn does_no_harm(shipment: Shipment, before: [Parcel], after: [Parcel]) -> Bool {
  total_bags(after) == total_bags(before)
    and terms_of(shipment.contract)
      .all(term => term.verdict(shipment, before) != :met or term.verdict(shipment, after) == :met)
}
