// Holds a cargo to each term of its contract, and finds the parcels that are to blame.
import ./blend { Pull, Verdict, is_above, judge, keeps_limit, pull, pull_of }
import ./book { Book }
import ./claims { Claim }
import ./contract { Contract, Limit, Shipment }
import ./delivery { Delivery, Figure, Measure, Scheme, has_valid_certificate, tenths_of }
import ./parcel { Parcel, amount_aboard, amount_in, cargo_of, is_aboard, total_bags }

// Every contract has `in_time`, which is that its cocoa is received by the shipping date.
pub type Term = count | limit(Limit, Figure) | origin | certified(Scheme) | in_time

pub fn terms_of(contract: Contract) -> List<Term> {
  claim result.has(:count) and result.has(:in_time)
  claim every limit, most in contract.limits { result.has(:limit(limit, most)) }
  claim contract.districts.is_empty() or result.has(:origin)
  claim every scheme in contract.schemes { result.has(:certified(scheme)) }
  claim every term in result {
    match term {
      :count | :in_time => true
      :limit(limit, most) => contract.limits.get(limit) == most
      :origin => not contract.districts.is_empty()
      :certified(scheme) => contract.schemes.has(scheme)
    }
  }

  var terms: List<Term> = [:count]
  for limit, most in contract.limits { terms.push(:limit(limit, most)) }
  if not contract.districts.is_empty() { terms.push(:origin) }
  for scheme in contract.schemes { terms.push(:certified(scheme)) }
  terms.push(:in_time)
  terms
}

pub fn Term.verdict(self, shipment: Shipment, cargo: [Parcel]) -> Verdict {
  // A term's “Pass” is true by itself, even while another term holds the shipment up.
  claim if result == :met {
    match self {
      :count => amount_in(cargo, :bags) == shipment.contract.bags
      :limit(limit, most) => keeps_limit(cargo, limit, most)
      :origin => every part in cargo { shipment.contract.districts.has(part.delivery.district) }
      :certified(scheme) => every part in cargo {
        has_valid_certificate(part.delivery, scheme, shipment.ships_on)
      }
      :in_time => every part in cargo { part.delivery.received <= shipment.ships_on }
    }
  }

  if cargo.is_empty() and self != :count { return :unknown }
  is_met = match self {
    :count => total_bags(cargo) == shipment.contract.bags
    :limit(limit, most) => return judge(cargo, limit, most)
    :origin => cargo.all(part => shipment.contract.districts.has(part.delivery.district))
    :certified(scheme) => Claim.certified(scheme).survives(cargo, shipment.ships_on)
    :in_time => cargo.all(part => part.delivery.received <= shipment.ships_on)
  }

  if is_met { :met } else { :broken }
}

pub spec fn meets_contract(shipment: Shipment, cargo: [Parcel]) -> Bool {
  amount_in(cargo, :bags) == shipment.contract.bags
    and (every limit, most in shipment.contract.limits { keeps_limit(cargo, limit, most) })
    and every part in cargo { has_origin_and_certificates(part.delivery, shipment) }
    and every part in cargo { part.delivery.received <= shipment.ships_on }
}

pub spec fn has_origin_and_certificates(given: Delivery, shipment: Shipment) -> Bool {
  (shipment.contract.districts.is_empty() or shipment.contract.districts.has(given.district))
    and every scheme in shipment.contract.schemes {
      has_valid_certificate(given, scheme, shipment.ships_on)
    }
}

pub fn is_ready(shipment: Shipment, cargo: [Parcel]) -> Bool {
  claim result == meets_contract(shipment, cargo)

  // The rest follow from that, and are here to catch a slip in `meets_contract` or in the spec
  // functions that it calls. A buyer who's told that the contract is met gets the bags that were
  // ordered, and not one that's untested, from a district that's ruled out, or uncertified.
  claim if result { cargo.sum(part => Int(part.bags)) == shipment.contract.bags }
  claim if result {
    every limit, _ in shipment.contract.limits {
      every part in cargo { part.delivery.readings.has(limit.measure) }
    }
  }

  claim if result and not shipment.contract.districts.is_empty() {
    every part in cargo { shipment.contract.districts.has(part.delivery.district) }
  }

  claim if result {
    every scheme in shipment.contract.schemes {
      every part in cargo {
        has_valid_certificate(part.delivery, scheme, shipment.ships_on)
      }
    }
  }

  // No bag sails before it has come in, whatever the contract says.
  claim if result {
    every part in cargo { part.delivery.received <= shipment.ships_on }
  }

  // No cocoa has a moisture or a bean count of 0. This would catch a slip in `is_reading`.
  claim if result {
    every limit, _ in shipment.contract.limits {
      if limit.measure is (:moisture | :bean_count) {
        every part in cargo { tenths_of(part.delivery, limit.measure) > 0 }
      }
    }
  }

  terms_of(shipment.contract).all(term => term.verdict(shipment, cargo) == :met)
}

// A term whose reading is missing isn't met.
pub fn unmet_terms(shipment: Shipment, cargo: [Parcel]) -> List<Term> {
  terms_of(shipment.contract).filter(term => term.verdict(shipment, cargo) != :met)
}

pub type Fault =
  | missing(Measure)
  | above(Limit, Figure)
  | wrong_district
  | uncertified(Scheme)
  | late

// Other cocoa can make up for a reading that's above an average's limit, but for no other fault.
pub fn Fault.can_be_diluted(self) -> Bool { self is :above(limit, _) and limit.method == :average }

// What this term has against a parcel, if that were shipped alone.
pub fn Term.fault(self, shipment: Shipment, part: Parcel) -> Fault? {
  match self {
    :limit(limit, _) if not part.delivery.readings.has(limit.measure) => :missing(limit.measure)
    :limit(limit, most) if is_above(part, limit.measure, most) => :above(limit, most)
    :origin if not shipment.contract.districts.has(part.delivery.district) => :wrong_district
    :certified(scheme) if part.delivery.certificate_on(scheme, shipment.ships_on) is none =>
      :uncertified(scheme)
    :in_time if part.delivery.received > shipment.ships_on => :late
    :count | :limit(_, _) | :origin | :certified(_) | :in_time => none
  }
}

// How hard these parcels pull above this term's limit. It's 0 for a term that isn't an average.
pub fn Term.excess(self, parcels: [Parcel]) -> Pull {
  if self is :limit(limit, most) and limit.method == :average {
    pull(parcels, limit.measure, most)
  } else {
    Pull {}
  }
}

pub data Spoiler { parcel: Parcel, faults: List<Fault> }

pub fn Spoiler.must_go(self) -> Bool { @faults.any(fault => not fault.can_be_diluted()) }

// A parcel is blamed for an average only while the readings that were taken put that over its
// limit.
spec fn is_to_blame(given: Delivery, shipment: Shipment, cargo: [Parcel]) -> Bool {
  not is_acceptable(given, shipment) or any limit, most in shipment.contract.limits {
    tenths_of(given, limit.measure) > most.units and pull_of(cargo, limit.measure, most) > 0
  }
}

pub fn spoilers(shipment: Shipment, cargo: [Parcel]) -> List<Spoiler> {
  claim every spoiler in result {
    cargo.has(spoiler.parcel) and is_to_blame(spoiler.parcel.delivery, shipment, cargo)
  }

  claim every part in cargo {
    if is_to_blame(part.delivery, shipment, cargo) {
      any spoiler in result { spoiler.parcel == part }
    }
  }

  terms = terms_of(shipment.contract)
  exceeded = terms.filter(term => term.excess(cargo).amount > 0)
  var found = List<Spoiler>()
  for part in cargo {
    faults = faults_of(part, shipment, terms, exceeded)
    prove faults.is_empty() != is_to_blame(part.delivery, shipment, cargo)
    if not faults.is_empty() { found.push(Spoiler { parcel: part, faults }) }
  }

  found
}

// `exceeded` has those of the terms that are averages, and are over their limits.
fn faults_of(part: Parcel, shipment: Shipment, terms: [Term], exceeded: [Term]) -> List<Fault> {
  claim result.is_empty() == every term in terms {
    if term.fault(shipment, part) is some(fault) {
      fault.can_be_diluted() and not exceeded.has(term)
    }
  }

  var faults = List<Fault>()
  for term in terms {
    fault = term.fault(shipment, part) else continue
    if fault.can_be_diluted() and not exceeded.has(term) { continue }
    if not faults.has(fault) { faults.push(fault) }
  }

  faults
}

// The one thing to say about a shipment, with the worst news first.
pub type Status = ready | spoiled | untested | short(Int) | over(Int)

pub fn status_of(shipment: Shipment, cargo: [Parcel]) -> Status {
  claim (result == :ready) == meets_contract(shipment, cargo)

  if is_ready(shipment, cargo) { return :ready }
  verdicts = terms_of(shipment.contract)
    .filter(term => term != :count)
    .map(term => term.verdict(shipment, cargo))
  if verdicts.has(:broken) { return :spoiled }
  if verdicts.has(:unknown) and not cargo.is_empty() { return :untested }
  wanted = shipment.contract.bags - total_bags(cargo)
  if wanted > 0 { :short(wanted) } else { :over(-wanted) }
}

// The same as `meets_contract`, but of the bags that the book itself has in the shipment's lots.
pub spec fn is_fit_to_sail(book: Book, id: Int, shipment: Shipment) -> Bool {
  amount_aboard(book, id, :bags) == shipment.contract.bags
    and (every _, held in book.holdings {
      if is_aboard(book, held, id) { is_acceptable(held.delivery, shipment) }
    })
    and every limit, most in shipment.contract.limits {
      if limit.method == :average {
        amount_aboard(book, id, :weighted(limit.measure))
          <= most.units * amount_aboard(book, id, :weight)
      }
    }
}

// A delivery may be over the limit on an average, but it has to keep every other term by itself.
spec fn is_acceptable(given: Delivery, shipment: Shipment) -> Bool {
  has_origin_and_certificates(given, shipment)
    and given.received <= shipment.ships_on
    and every limit, most in shipment.contract.limits {
      given.readings.get(limit.measure) is some(figure)
        and (limit.method == :average or figure <= most)
    }
}

pub proof fn the_status_is_true_of_the_book(book: Book, id: Int, shipment: Shipment) {
  claim if cargo_of(book, id) returns cargo {
    if status_of(shipment, cargo) returns status {
      (status == :ready) == is_fit_to_sail(book, id, shipment)
    }
  }

  if cargo_of(book, id) returns cargo {
    prove (every part in cargo { is_acceptable(part.delivery, shipment) })
      == every _, held in book.holdings {
        if is_aboard(book, held, id) { is_acceptable(held.delivery, shipment) }
      }

    terms_by_parcel(shipment, cargo)
  }
}

proof fn terms_by_parcel(shipment: Shipment, cargo: [Parcel]) {
  claim meets_contract(shipment, cargo)
    == (amount_in(cargo, :bags) == shipment.contract.bags
      and (every part in cargo { is_acceptable(part.delivery, shipment) })
      and every limit, most in shipment.contract.limits {
        if limit.method == :average {
          amount_in(cargo, :weighted(limit.measure)) <= most.units * amount_in(cargo, :weight)
        }
      })
}
