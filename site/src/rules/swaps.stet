// A swap trades bags in a shipment for as many from stock. The search for good ones is in
// suggestions.stet, and whatever that proposes has to pass the check here.
import ./book { Book, Refusal, bags_of, has_same_bags, has_same_groups, is_same_lot, is_untouched }
import ./contract { Shipment }
import ./holding { Place }
import ./parcel { Parcel, amount_aboard, cargo_of, total_bags }
import ./review { terms_of }
import ./sailing_specs { keeps_what_has_sailed }

pub data Swap { lot: Int, outgoing: Int, incoming: Int, bags: Int }

// How many bags of this delivery a swap brings to this place, less those that it takes away.
spec fn gain(swap: Swap, delivery: Int, place: Place) -> Int {
  loaded = if delivery == swap.incoming { swap.bags } else { 0 }
  unloaded = if delivery == swap.outgoing { swap.bags } else { 0 }
  if place == :lot(swap.lot) {
    loaded - unloaded
  } else if place == :stock {
    unloaded - loaded
  } else {
    0
  }
}

pub fn Swap.carry_out(self, edit book: Book) {
  claim has_same_bags(old book, book)
  claim has_same_groups(old book, book)
  claim every other: Int {
    other == @outgoing or other == @incoming or is_untouched(old book, book, other)
  }

  claim if succeeds {
    every delivery: Int {
      every place: Place {
        bags_of(book, delivery, place)
          == bags_of(old book, delivery, place) + gain(self, delivery, place)
      }
    }
  }

  book.move_bags(@outgoing, @bags, :lot(@lot), :stock)
  book.move_bags(@incoming, @bags, :stock, :lot(@lot))
}

spec fn differs_by(before: Book, after: Book, swaps: [Swap]) -> Bool {
  every delivery: Int {
    every place: Place {
      bags_of(after, delivery, place)
        == bags_of(before, delivery, place) + swaps.sum(swap => gain(swap, delivery, place))
    }
  }
}

spec fn names(swaps: [Swap], delivery: Int) -> Bool {
  any swap in swaps { delivery == swap.outgoing or delivery == swap.incoming }
}

// Makes all the swaps or none of them. The book may have changed since they were suggested.
pub fn make_swaps(edit book: Book, id: Int, swaps: [Swap]) {
  claim has_same_bags(old book, book)
  claim if fails { identical(book, old book) }
  claim identical(book.issues, (old book).issues) and keeps_what_has_sailed(old book, book)

  // The bags that the swaps list are moved, and no others.
  claim if succeeds { differs_by(old book, book, swaps) }
  claim every other: Int { names(swaps, other) or is_untouched(old book, book, other) }

  // Whatever they list, no other buyer's cargo changes, and nor does a lot that's waiting.
  claim has_same_groups(old book, book)
  claim every lot: Int {
    book.lots.get(lot)?.shipment == id or is_same_lot(old book, book, lot)
  }

  // This holds because of the check at the end.
  claim amount_aboard(book, id, :bags) == amount_aboard(old book, id, :bags)

  shipment = book.shipments.get(id) else fail Refusal.gone
  var trial = copy book
  for at, swap in swaps {
    invariant has_same_bags(book, trial)

    // Only bags move, so each lot keeps its shipment, container and seal.
    invariant has_same_groups(book, trial)
    invariant identical(trial.issues, book.issues) and keeps_what_has_sailed(book, trial)
    invariant differs_by(book, trial, swaps[..at])

    // No delivery that the swaps don't name has been touched, nor any other shipment's lot.
    invariant every other: Int { names(swaps, other) or is_untouched(book, trial, other) }
    invariant every lot: Int {
      book.lots.get(lot)?.shipment == id or is_same_lot(book, trial, lot)
    }

    if not book.lots_in(id).has(swap.lot) { fail Refusal.gone }
    swap.carry_out(edit trial)
  }

  if not does_no_harm(shipment, cargo_of(book, id), cargo_of(trial, id)) {
    fail Refusal.harmful_swap
  }

  book = trial
}

fn does_no_harm(shipment: Shipment, before: [Parcel], after: [Parcel]) -> Bool {
  total_bags(after) == total_bags(before)
    and terms_of(shipment.contract)
      .all(term => term.verdict(shipment, before) != :met or term.verdict(shipment, after) == :met)
}
