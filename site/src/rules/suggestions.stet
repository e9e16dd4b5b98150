// Searches the stock for bags to swap with those that spoil a contract.
import ./blend { Pull, is_above }
import ./book { Book }
import ./claims { Claim, surviving }
import ./contract { Shipment }
import ./delivery { Delivery }
import ./parcel { Parcel, cargo_of, parcels_at }
import ./review { Fault, Spoiler, Term, spoilers, terms_of }
import ./swaps { Swap }

// A shipment as it stands. `excess` is how hard the cargo pulls above each average's limit, and
// `stock` leaves out what could never go in this shipment.
pub data Situation {
  shipment: Shipment,
  cargo: List<Parcel>,
  claims: List<Claim>,
  excess: Map<Term, Pull>,
  stock: List<Parcel>,
}

pub fn situation_of(book: Book, id: Int) -> Situation? {
  claim if result is some(now) {
    book.shipments.get(id) == now.shipment
      and every part in now.stock { part.delivery.received <= now.shipment.ships_on }
  }

  shipment = try book.shipments.get(id)
  (cargo, terms) = (cargo_of(book, id), terms_of(shipment.contract))
  averages = terms.filter(term => term is :limit(limit, _) and limit.method == :average)
  Situation {
    shipment,
    cargo,
    claims: surviving(cargo, shipment.ships_on),
    excess: Map.of(averages, term => (term, term.excess(cargo))),
    stock: parcels_at(book, :stock)
      .filter(part => terms.all(term => term.fault(shipment, part)?.can_be_diluted() else true)),
  }
}

// Finding a spoiler's swaps takes a look at each parcel in stock, and saying what they'd do takes
// one at each aboard. This many looks take about a second.
pub const most_looks = 250_000

// The spoilers to find swaps for, which is all of them unless that would take too many looks. Then
// each set of faults takes its turn, since the stock may be able to help with only one of them.
pub fn Situation.shortlist(self, blamed: [Spoiler]) -> List<Spoiler> {
  spec looks_each = @cargo.size + @stock.size
  claim if blamed.size * looks_each <= most_looks { result == blamed }
  claim result.size <= 1 or result.size * looks_each <= most_looks

  if blamed.size * (@cargo.size + @stock.size) <= most_looks { return blamed }
  var counts = Map<List<Fault>, Int>(), turns = List<(Int, Spoiler)>()
  for spoiler in blamed {
    edit count = counts.get_or_insert(spoiler.faults, 0)
    count += 1
    turns.push((count, spoiler))
  }

  turns.sort_by(pair => pair.0)
  turns.truncate(max(1, most_looks / (@cargo.size + @stock.size)))
  turns.map(pair => pair.1)
}

// The swaps that would help with this spoiler, best first. The best deals with the most of it, and
// then costs the fewest claims, uses up the fewest certificates and takes the oldest cocoa.
pub fn Situation.swaps_for(self, spoiler: Spoiler) -> List<Swap> {
  :lot(lot) = spoiler.parcel.place else return []
  outgoing = spoiler.parcel
  var ranked = List<((Int, Cost), Swap)>()
  for offered in @stock {
    bags = @bags_to_trade(spoiler, offered) else continue
    after = @excess_after_swap(outgoing, offered, bags)
    if not @is_no_worse(after) { continue }
    left = if spoiler.must_go() { outgoing.bags - bags } else { blamed_excess(spoiler, after) }
    swap = Swap { lot, outgoing: outgoing.id, incoming: offered.id, bags }
    ranked.push(((left, @cost_of(offered)), swap))
  }

  ranked.sort_by(pair => pair.0)
  ranked.map(pair => pair.1)
}

// A parcel that's blamed only for averages gives up no more bags than it takes to mend those.
fn Situation.bags_to_trade(self, spoiler: Spoiler, offered: Parcel) -> Int? {
  var low = 1, high = Int(min(spoiler.parcel.bags, offered.bags))
  if spoiler.must_go() { return high }
  if not reads_better(offered, spoiler) { return none }
  least = @left_after(spoiler, offered, high)
  if least >= blamed_excess(spoiler, @excess) { return none }

  // In a large shipment every bag is usually needed, and there's nothing to search for.
  if @left_after(spoiler, offered, high - 1) > least { return high }
  while low < high {
    middle = (low + high) / 2
    if @left_after(spoiler, offered, middle) <= least { high = middle } else { low = middle + 1 }
  }

  high
}

// Lighter bags pull less on an average, but that alone doesn't make them better cocoa.
fn reads_better(offered: Parcel, spoiler: Spoiler) -> Bool {
  spoiler.faults.any(
    fault => fault is :above(limit, _)
      and offered.delivery.readings.get(limit.measure) is some(figure)
      and is_above(spoiler.parcel, limit.measure, figure)
  )
}

fn Situation.left_after(self, spoiler: Spoiler, offered: Parcel, bags: Int) -> Int {
  blamed_excess(spoiler, @excess_after_swap(spoiler.parcel, offered, bags))
}

fn blamed_excess(spoiler: Spoiler, excess: Map<Term, Pull>) -> Int {
  spoiler.faults.sum(fault => {
    :above(limit, most) = fault else return 0
    max(0, excess.get(:limit(limit, most))?.amount else 0)
  })
}

pub fn Situation.excess_after_adding(self, offered: Parcel, bags: Int) -> Map<Term, Pull> {
  var after = @excess
  add_pull(edit after, offered.delivery, offered.weight_of_first(bags))
  after
}

fn Situation.excess_after_swap(
  self,
  outgoing: Parcel,
  offered: Parcel,
  bags: Int,
) -> Map<Term, Pull> {
  var after = @excess_after_adding(offered, bags)
  add_pull(edit after, outgoing.delivery, -outgoing.weight_of_first(bags))
  after
}

// `weight` is negative for cocoa that's taken out.
fn add_pull(edit excess: Map<Term, Pull>, given: Delivery, weight: Int) {
  for term, edit total in excess {
    :limit(limit, most) = term else panic("only a limit has an average")
    figure = given.readings.get(limit.measure) else continue
    total.amount += weight * (figure.units - most.units)
    total.weight += weight
  }
}

// No average goes over its limit, or further over it.
pub fn Situation.is_no_worse(self, after: Map<Term, Pull>) -> Bool {
  after.all(
    (term, total) => total.is_no_worse_than(@excess.get(term) else panic("it has the same terms"))
  )
}

// The claims that a parcel would lose the shipment, its certificates, and the day that it came in.
pub type Cost = (Int, Int, Int)

pub fn Situation.cost_of(self, offered: Parcel) -> Cost {
  given = offered.delivery
  lost = @claims.count(said => not said.is_true_of(given, @shipment.ships_on))
  (lost, given.certificates.size, given.received.day_number())
}

pub data Effect { offered: Parcel, mended: List<Term>, lost: List<Claim> }

pub fn Situation.effect_of(self, swap: Swap) -> Effect? {
  offered = try @stock.first_where(part => part.id == swap.incoming)
  var after = offered.first(swap.bags)
  for part in @cargo {
    is_outgoing = part.id == swap.outgoing and part.place == :lot(swap.lot)
    if is_outgoing { after.append(part.split(swap.bags).1) } else { after.push(part) }
  }

  Effect {
    offered,
    mended: terms_of(@shipment.contract).filter(
      term => term.verdict(@shipment, @cargo) != :met and term.verdict(@shipment, after) == :met
    ),
    lost: @claims.filter(said => not said.survives(after, @shipment.ships_on)),
  }
}
