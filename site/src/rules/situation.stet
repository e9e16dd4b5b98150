// A shipment beside the stock that could go in it, which is where swaps and fillings both start.
import ./blend { Pull, pull }
import ./book { Book }
import ./claims { Claim, surviving }
import ./contract { Contract, Limit, Shipment }
import ./delivery { Figure }
import ./parcel { Parcel, cargo_of, parcels_at }
import ./review { terms_of }

// `stock` leaves out what could never go in this shipment.
pub data Situation {
  shipment: Shipment,
  cargo: List<Parcel>,
  claims: List<Claim>,
  averages: List<Average>,
  stock: List<Parcel>,
}

pub fn situation_of(book: Book, id: Int) -> Situation? {
  claim if result is some(now) {
    book.shipments.get(id) == now.shipment
      and every part in now.stock { part.delivery.received <= now.shipment.ships_on }
  }

  shipment = try book.shipments.get(id)
  (cargo, terms) = (cargo_of(book, id), terms_of(shipment.contract))
  Situation {
    shipment,
    cargo,
    claims: surviving(cargo, shipment.ships_on),
    averages: averages_of(shipment.contract, cargo),
    stock: parcels_at(book, :stock)
      .filter(part => terms.all(term => term.fault(shipment, part)?.can_be_diluted() else true)),
  }
}

// A contract's limit on an average, and how hard the cargo pulls above it.
pub data Average { limit: Limit, most: Figure, pull: Pull }

fn averages_of(contract: Contract, cargo: [Parcel]) -> List<Average> {
  var averages = List<Average>()
  for limit, most in contract.limits {
    if limit.method != :average { continue }
    averages.push(Average { limit, most, pull: pull(cargo, limit.measure, most) })
  }

  averages
}

// The pull once the first `bags` of this parcel have joined the cargo.
pub fn Average.pull_with(self, offered: Parcel, bags: Int) -> Pull {
  @pull.plus(offered.delivery, offered.weight_of_first(bags), @limit.measure, @most)
}

// The same, once as many of the outgoing parcel's bags have left it too.
pub fn Average.pull_after_swap(self, outgoing: Parcel, offered: Parcel, bags: Int) -> Pull {
  @pull_with(offered, bags)
    .plus(outgoing.delivery, -outgoing.weight_of_first(bags), @limit.measure, @most)
}

// What it costs to use a parcel of stock. The cheapest loses the shipment the fewest claims, then
// uses up the fewest certificates, and then is the oldest cocoa.
pub data Cost { claims_lost: Int, certificates_used: Int, day_received: Int }

pub Cost is Ordered

pub fn Situation.cost_of(self, offered: Parcel) -> Cost {
  given = offered.delivery
  Cost {
    claims_lost: @claims.count(said => not said.is_true_of(given, @shipment.ships_on)),
    certificates_used: given.certificates.size,
    day_received: given.received.day_number(),
  }
}
