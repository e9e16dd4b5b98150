// Plans of several steps, each of which is the best one at its turn. That's quick, but can miss a
// combination that would work.
import ./book { Book }
import ./claims { Claim }
import ./review { Spoiler, Status, spoilers, status_of, terms_of }
import ./search_limits { Misses, most_swaps, shortlist }
import ./situation { Situation, situation_of }
import ./suggestions { swaps_for }
import ./swaps { Swap }

// `outcome` is the shipment's status once the swaps have been made, and `lost` has the claims
// that they'd cost it.
pub data Plan { swaps: List<Swap>, outcome: Status, lost: List<Claim> }

// The first choice is a plan in which no step does any harm. If that falls short, replacing the
// spoilers outright may put an average over its limit on the way, so it has to end well.
pub fn plan_swaps(book: Book, id: Int) -> Plan? {
  var misses = Misses()
  careful = plan_by(book, id, now => harmless_swap(now, edit misses))
  if clears_every_fault(careful) { return careful }
  outright = plan_by(book, id, now => outright_swap(now))
  if clears_every_fault(outright) { outright } else { careful }
}

fn clears_every_fault(plan: Plan?) -> Bool {
  plan is some(found) and found.outcome is not (:spoiled | :untested)
}

fn plan_by(book: Book, id: Int, next_swap: fn(Situation) -> Swap?) -> Plan? {
  var trial = copy book, swaps = List<Swap>()
  var now = try situation_of(book, id)
  held = now.claims
  while swaps.size < most_swaps {
    swap = next_swap(now) else break
    swap.carry_out(edit trial) catch _ { panic("the swap was found in this book") }
    swaps.push(swap)
    now = try situation_of(trial, id)
  }

  if swaps.is_empty() { return none }
  lost = held.filter(said => not said.survives(now.cargo, now.shipment.ships_on))
  Plan { swaps, outcome: status_of(now.shipment, now.cargo), lost }
}

// The parcels that have to go come first, since their going may mend an average too. The largest
// of those gets first pick of the stock.
fn turn_of(spoiler: Spoiler) -> (Bool, Int) { (not spoiler.must_go(), -spoiler.parcel.bags) }

fn harmless_swap(now: Situation, edit misses: Misses) -> Swap? {
  for spoiler in shortlist(now, spoilers(now.shipment, now.cargo)).sorted_by(turn_of) {
    if misses.rules_out(now, spoiler) { continue }
    if swaps_for(now, spoiler).first() is some(best) { return best }
    misses.record(spoiler)
  }

  none
}

// Trades as much as it can of the first spoiler for stock that keeps every term by itself.
fn outright_swap(now: Situation) -> Swap? {
  spoiler = try spoilers(now.shipment, now.cargo).min_by(turn_of)
  outgoing = spoiler.parcel
  :lot(lot) = outgoing.place else panic("a cargo is in lots")
  terms = terms_of(now.shipment.contract)
  faultless = now.stock.filter(part => terms.all(term => term.fault(now.shipment, part) is none))
  offered = try faultless.min_by(part => (-min(part.bags, outgoing.bags), now.cost_of(part)))
  Swap { lot, outgoing: outgoing.id, incoming: offered.id, bags: min(offered.bags, outgoing.bags) }
}
