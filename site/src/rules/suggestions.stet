// Searches the stock for bags to swap with those that spoil a contract.
import ./blend { is_above }
import ./claims { Claim }
import ./delivery { Measure }
import ./parcel { Parcel }
import ./review { Spoiler, Term, terms_of }
import ./situation { Average, Cost, Situation }
import ./swaps { Swap }

// The swaps that would help with this spoiler, best first. The best deals with the most of it, and
// then costs the least. None puts an average over its limit, or further over it.
pub fn swaps_for(now: Situation, spoiler: Spoiler) -> List<Swap> {
  :lot(lot) = spoiler.parcel.place else return []
  (outgoing, must_go) = (spoiler.parcel, spoiler.must_go())
  blamed_for = now.averages.filter(it => spoiler.faults.has(:above(it.limit, it.most)))
  var ranked = List<((Int, Cost), Swap)>()
  for offered in now.stock {
    bags = if must_go {
      Int(min(outgoing.bags, offered.bags))
    } else {
      bags_to_mend(blamed_for, outgoing, offered) else continue
    }

    if worsens_an_average(now, outgoing, offered, bags) { continue }
    left = if must_go {
      outgoing.bags - bags
    } else {
      excess_after(blamed_for, outgoing, offered, bags)
    }

    swap = Swap { lot, outgoing: outgoing.id, incoming: offered.id, bags }
    ranked.push(((left, now.cost_of(offered)), swap))
  }

  ranked.sort_by(pair => pair.0)
  ranked.map(pair => pair.1)
}

fn worsens_an_average(now: Situation, outgoing: Parcel, offered: Parcel, bags: Int) -> Bool {
  now.averages.any(it => not it.pull_after_swap(outgoing, offered, bags).is_no_worse_than(it.pull))
}

// A parcel that's blamed only for averages gives up no more bags than it takes to mend those.
// Returns none if the offer doesn't help.
fn bags_to_mend(averages: [Average], outgoing: Parcel, offered: Parcel) -> Int? {
  if not averages.any(it => reads_better(offered, outgoing, it.limit.measure)) { return none }
  var low = 1, high = Int(min(outgoing.bags, offered.bags))
  least = excess_after(averages, outgoing, offered, high)
  if least >= averages.sum(it => max(0, it.pull.amount)) { return none }

  // In a large shipment every bag is usually needed, and there's nothing to search for.
  if excess_after(averages, outgoing, offered, high - 1) > least { return high }
  while low < high {
    middle = (low + high) / 2
    if excess_after(averages, outgoing, offered, middle) <= least {
      high = middle
    } else {
      low = middle + 1
    }
  }

  high
}

// Lighter bags pull less on an average, but that alone doesn't make them better cocoa.
fn reads_better(offered: Parcel, outgoing: Parcel, measure: Measure) -> Bool {
  offered.delivery.readings.get(measure) is some(figure) and is_above(outgoing, measure, figure)
}

// How hard the cargo would still pull above these limits, in all, after a swap of this many bags.
fn excess_after(averages: [Average], outgoing: Parcel, offered: Parcel, bags: Int) -> Int {
  averages.sum(it => max(0, it.pull_after_swap(outgoing, offered, bags).amount))
}

pub data Effect { offered: Parcel, mended: List<Term>, lost: List<Claim> }

pub fn effect_of(now: Situation, swap: Swap) -> Effect? {
  offered = try now.stock.first_where(part => part.id == swap.incoming)
  var after = offered.first(swap.bags)
  for part in now.cargo {
    is_outgoing = part.id == swap.outgoing and part.place == :lot(swap.lot)
    if is_outgoing { after.append(part.split(swap.bags).1) } else { after.push(part) }
  }

  Effect {
    offered,
    mended: terms_of(now.shipment.contract).filter(
      term => term.verdict(now.shipment, now.cargo) != :met
        and term.verdict(now.shipment, after) == :met
    ),
    lost: now.claims.filter(said => not said.survives(after, now.shipment.ships_on)),
  }
}
