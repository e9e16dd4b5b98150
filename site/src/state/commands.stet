// What the buttons and forms do to the book. A button's command shows its own refusal, and a form's
// fails with it, so that the form can stay open.
import time { Date }
import widgets/toasts
import ../rules/book { Refusal }
import ../rules/contract { Shipment }
import ../rules/delivery { Delivery }
import ../rules/issue { Cancellation, Issue, Voyage }
import ../rules/parcel { Parcel, total_bags }
import ../rules/regrouping { Regrouping }
import ../rules/spreadsheet
import ../rules/stowage { Stowage }
import ../rules/swaps { Swap, make_swaps }
import ../rules/words
import ./calendar
import ./navigation
import ./office { Direction }

pub fn retrace(direction: Direction) {
  office.retrace(direction) catch refusal { complain(refusal) }
}

// Makes the move and follows it, or else says why it can't be made.
pub fn regroup(step: Regrouping) {
  landed = office.change(newest => regrouping.apply(edit newest, step)) catch refusal {
    return complain(refusal)
  }

  navigation.follow(landed)
  toasts.show(step.report())
}

pub fn swap(shipment: Int, swaps: [Swap]) {
  office.change(newest => make_swaps(edit newest, shipment, swaps)) catch refusal {
    return complain(refusal)
  }

  toasts.show("Swapped {words.bags(swaps.sum(it => it.bags))} with stock.", kind: :success)
}

pub fn make_lot(shipment: Int?, parcels: [Parcel]) {
  lot = office.change(newest => regrouping.make_lot(edit newest, shipment, parcels)) catch refusal {
    return complain(refusal)
  }

  toasts.show("Made Lot {lot} from {words.bags(total_bags(parcels))}.", kind: :success)
}

pub fn import_deliveries(sheet: Str) {
  count = office.change(newest => spreadsheet.receive_all(edit newest, sheet))
  toasts.show("Added {count.with_noun("delivery", "deliveries")} to stock.", kind: :success)
}

// `existing` is the id and the delivery that the form began with, or none for a new one.
pub fn save_delivery(existing: (Int, Delivery)?, entered: Delivery) {
  (id, seen) = existing else {
    added = office.change(newest => newest.receive(entered))
    return navigation.select(:parcel(added, :stock))
  }

  office.change(newest => {
    if newest.holdings.get(id)?.delivery != seen { fail Refusal.changed }
    newest.correct(id, entered)
  })
}

pub fn save_shipment(existing: (Int, Shipment)?, entered: Shipment) {
  (id, seen) = existing else {
    added = office.change(newest => newest.add_shipment(entered))
    return navigation.select(:shipment(added))
  }

  office.change(newest => {
    newest.refuse_if_sailed(id)
    if newest.shipments.get(id) != seen { fail Refusal.changed }
    newest.amend_shipment(id, entered)
  })
}

// `seen` has the numbers that the form began with.
pub fn stow(lot: Int, seen: Stowage, entered: Stowage) {
  office.change(newest => {
    found = newest.lots.get(lot) else fail Refusal.gone
    newest.refuse_if_sailed(found.shipment)
    if found.stowage != seen { fail Refusal.changed }
    newest.stow(lot, entered)
  })
}

// `seen` is the shipment that the form began with.
pub fn sail(id: Int, seen: Shipment, voyage: Voyage, day: Date) {
  issued_on = calendar.local_date()
  number = office.change(newest => {
    newest.refuse_if_sailed(id)
    if newest.shipments.get(id) != seen { fail Refusal.changed }
    newest.sail(id, voyage, day, issued_on)
  })

  navigation.show_issue(id, number)
  toasts.show("S-{id} has sailed, and its packing list is issued.", kind: :success)
}

pub fn cancel_sailing(seen: Issue, reason: Str) {
  mark = Cancellation { day: calendar.local_date(), reason }
  office.change(newest => newest.cancel_sailing(seen, mark))
  navigation.select(:shipment(seen.id))
}

pub fn complain(refusal: Refusal) { toasts.show(words.refusal(refusal), kind: :error) }
