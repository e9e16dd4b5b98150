// A contract's review in words: a row for each term, and a sentence for each fault.
import fields
import time { Date }
import unicode
import ./blend { Verdict, combined }
import ./contract { Limit, Shipment }
import ./delivery { Delivery, Scheme }
import ./parcel { Parcel, total_bags }
import ./review { Fault, Term, terms_of }
import ./spelling { looks_blank }
import ./words

// `position` is the term's place in `terms_of`.
pub data Finding {
  position: Int,
  term: Text,
  rule: Text,
  wanted: Text,
  found: Text,
  verdict: Verdict,
}

pub Finding is fields.Fields

pub fn findings_of(shipment: Shipment, cargo: [Parcel]) -> List<Finding> {
  var rows = List<Finding>()
  for position, term in terms_of(shipment.contract) {
    rows.push(Finding {
      position,
      term: term_name(term),
      rule: rule(term),
      wanted: wanted(term, shipment),
      found: found(term, shipment, cargo),
      verdict: term.verdict(shipment, cargo),
    })
  }

  rows
}

pub fn term_name(term: Term) -> Text {
  match term {
    :count => "Bags"
    :limit(limit, _) => limit.label
    :origin => "District"
    :certified(scheme) => scheme.label
    :in_time => "Received"
  }
}

fn rule(term: Term) -> Text {
  match term {
    :count => "added up"
    :limit(limit, _) => if limit.method == :average { "averaged by weight" } else { "worst value" }
    :origin | :certified(_) | :in_time => "every bag"
  }
}

fn wanted(term: Term, shipment: Shipment) -> Text {
  match term {
    :count => shipment.contract.bags.with_commas()
    :limit(limit, most) => "≤ {most}{limit.measure.unit}"
    :origin => shipment.contract.districts.join(", ")
    :certified(_) => "Valid on {words.date(shipment.ships_on)}"
    :in_time => "By {words.date(shipment.ships_on)}"
  }
}

fn found(term: Term, shipment: Shipment, cargo: [Parcel]) -> Text {
  all_bags = total_bags(cargo)
  match term {
    :count => all_bags.with_commas()
    _ if cargo.is_empty() => "no bags"
    :limit(limit, _) => figure(cargo, limit)
    :origin | :certified(_) | :in_time => {
      good_bags = total_bags(cargo.filter(part => term.fault(shipment, part) is none))
      "{good_bags.with_commas()} of {words.bags(all_bags)}"
    }
  }
}

// With a reading missing, the others still say how good a worst value could be, but not an average.
pub fn figure(parcels: [Parcel], limit: Limit) -> Text {
  unit = limit.measure.unit
  if combined(parcels, limit) is some(value) { return "{value}{unit}" }
  if limit.method == :average { return "missing" }
  measured = parcels.filter(part => part.delivery.readings.has(limit.measure))
  if combined(measured, limit) is some(least) { "{least}{unit} or more" } else { "missing" }
}

pub fn explain(fault: Fault, given: Delivery, ships_on: Date) -> Text {
  match fault {
    :missing(measure) => "It has no reading for {unicode.lower(measure.label)}."
    :above(limit, most) => {
      measure = limit.measure
      effect = if fault.can_be_diluted() {
        "which pulls the average over"
      } else {
        "over the limit of"
      }

      "{measure.label}: {words.reading(given, measure)}, {effect} {most}{measure.unit}."
    }
    :wrong_district => "It's from {given.district}, which the contract doesn't allow."
    :uncertified(scheme) => explain_certificate(scheme, given, ships_on)
    :late => "It was received on {words.date(given.received)}, after the shipping date."
  }
}

fn explain_certificate(scheme: Scheme, given: Delivery, ships_on: Date) -> Text {
  held = given.certificates.filter(it => it.scheme == scheme)
  if held.any(it => looks_blank(it.number)) {
    return "Its {scheme.label} certificate has no number."
  }

  if held.map(it => it.valid_until).filter(day => day < ships_on).max() is some(last_day) {
    return "Its {scheme.label} certificate ends on {words.date(last_day)}, before the shipping date."
  }

  first_day =
    held.map(it => it.valid_from).min() else return "It has no {scheme.label} certificate."
  "Its {scheme.label} certificate starts on {words.date(first_day)}, after the shipping date."
}
