// A shipment and its contract as they're typed, before anything in them has been checked.
import ./audit { is_sound_shipment }
import ./contract { Contract, Limit, Shipment }
import ./delivery { Scheme }
import ./typed

// `limits` is in the order of `Limit.all`, and `requires` in that of `Scheme.all`.
pub data ShipmentEntry {
  buyer: Text = "",
  reference: Text = "",
  destination: Text = "",
  ships_on: Text = "",
  bags: Text = "",
  limits: List<Text> = Limit.all.map(limit => "{limit.usual}"),
  districts: List<Text> = [],
  requires: List<Bool> = List.filled(Scheme.all.size, false),
}

pub fn ShipmentEntry.from(given: Shipment) -> ShipmentEntry {
  ShipmentEntry {
    buyer: given.buyer,
    reference: given.reference,
    destination: given.destination,
    ships_on: "{given.ships_on}",
    bags: "{given.contract.bags}",
    limits: Limit.all.map(limit => given.contract.limits.get(limit)?.text() else ""),
    districts: given.contract.districts,
    requires: Scheme.all.map(scheme => given.contract.schemes.has(scheme)),
  }
}

// Fails with the first mistake.
pub fn ShipmentEntry.parse(self) -> Shipment {
  claim if succeeds { is_sound_shipment(result) }

  Shipment {
    buyer: typed.required(@buyer, "Buyer"),
    reference: typed.required(@reference, "Contract number"),
    destination: typed.required(@destination, "Destination"),
    ships_on: typed.date(@ships_on, "Shipping date"),
    contract: @parse_contract(),
  }
}

fn ShipmentEntry.parse_contract(self) -> Contract {
  var terms = Contract { bags: typed.bags(@bags), districts: @districts }
  for at, limit in Limit.all {
    if typed.figure(@limits[at], limit.label, limit.measure.most) is some(most) {
      terms.limits[limit] = most
    }
  }

  terms.schemes = Scheme.all.filter(scheme => @requires[Int(scheme)])
  terms
}
