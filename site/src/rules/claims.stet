// The things that a seller can say about a group of bags. Each holds only if every bag qualifies.
import time { Date }
import ./book { Book }
import ./delivery { Delivery, Figure, Measure, Scheme, has_valid_certificate }
import ./districts { Region, region_of }
import ./parcel { Parcel, cargo_of, is_aboard }

// The most of each defect that a grade allows, as a percentage of the beans that were cut.
pub table Grade | label: Str | mouldy: Figure | slaty: Figure | other_defects: Figure {
  one           | "Grade I"  | 3.0            | 3.0           | 3.0
  two           | "Grade II" | 4.0            | 8.0           | 6.0
}

pub type Claim = district(Text) | region(Region) | grade(Grade) | certified(Scheme)

// A reading that hasn't been taken is never within a limit.
pub fn is_within(delivery: Delivery, measure: Measure, most: Figure) -> Bool {
  delivery.readings.get(measure) is some(figure) and figure <= most
}

// What each claim promises a buyer. The grades' limits are written out again here, so that a slip
// in the table breaks a proof.
pub spec fn qualifies(delivery: Delivery, said: Claim, day: Date) -> Bool {
  match said {
    :district(name) => delivery.district == name
    :region(region) => region_of(delivery.district) == region
    :grade(:one) => passes_cut_test(delivery, 3.0, 3.0, 3.0)
    :grade(:two) => passes_cut_test(delivery, 4.0, 8.0, 6.0)
    :certified(scheme) => has_valid_certificate(delivery, scheme, day)
  }
}

spec fn passes_cut_test(
  delivery: Delivery,
  most_mouldy: Figure,
  most_slaty: Figure,
  most_other: Figure,
) -> Bool {
  mouldy = delivery.readings.get(:mouldy) else return false
  slaty = delivery.readings.get(:slaty) else return false
  other = delivery.readings.get(:other_defects) else return false
  mouldy <= most_mouldy and slaty <= most_slaty and other <= most_other
}

pub spec fn is_true_of_every_bag(said: Claim, parcels: [Parcel], day: Date) -> Bool {
  not parcels.is_empty() and every part in parcels { qualifies(part.delivery, said, day) }
}

pub fn Claim.is_true_of(self, delivery: Delivery, day: Date) -> Bool {
  claim result == qualifies(delivery, self, day)

  match self {
    :district(name) => delivery.district == name
    :region(region) => region_of(delivery.district) == region
    :grade(grade) => is_within(delivery, :mouldy, grade.mouldy)
      and is_within(delivery, :slaty, grade.slaty)
      and is_within(delivery, :other_defects, grade.other_defects)
    :certified(scheme) => delivery.certificate_on(scheme, day) is not none
  }
}

pub fn Claim.survives(self, parcels: [Parcel], day: Date) -> Bool {
  claim result == is_true_of_every_bag(self, parcels, day)

  // The next two follow from that, and are here to catch a slip in `is_true_of_every_bag` or in the
  // spec functions that it calls. No grade is given without a whole cut test.
  claim if result and self is :grade(_) {
    every part in parcels {
      part.delivery.readings.has(:mouldy)
        and part.delivery.readings.has(:slaty)
        and part.delivery.readings.has(:other_defects)
    }
  }

  // A group is certified just when it has some bags, and every one of them is.
  claim if self is :certified(scheme) {
    result
      == (not parcels.is_empty()
        and every part in parcels { has_valid_certificate(part.delivery, scheme, day) })
  }

  not parcels.is_empty() and parcels.all(part => @is_true_of(part.delivery, day))
}

// This follows the rule from the book itself: one uncertified bag in any lot is enough to stop it.
pub proof fn no_uncertified_bag_ships_as_certified(
  book: Book,
  shipment: Int,
  scheme: Scheme,
  ships_on: Date,
) {
  claim if cargo_of(book, shipment) returns cargo {
    if Claim.certified(scheme).survives(cargo, ships_on) {
      every _, held in book.holdings {
        if is_aboard(book, held, shipment) {
          has_valid_certificate(held.delivery, scheme, ships_on)
        }
      }
    }
  }
}

// The claims that are worth asking about. The origins are those that most of the bags have.
pub fn candidates(parcels: [Parcel], day: Date) -> List<Claim> {
  claim every said: Claim {
    if is_true_of_every_bag(said, parcels, day) { result.has(said) }
  }

  names = districts_of(parcels)
  by_district = names.map(name => Claim.district(name))
  by_region = names.filter_map(name => region_of(name)).map(region => Claim.region(region))
  grades = Grade.all.map(grade => Claim.grade(grade))
  schemes = Scheme.all.map(scheme => Claim.certified(scheme))

  // An origin that every bag shares has no rival, so it's the commonest.
  prove parcels.is_empty() or names.has(parcels[0].delivery.district)
  prove every name: Text {
    if is_true_of_every_bag(:district(name), parcels, day) {
      not by_district.is_empty() and every origin in by_district { origin == :district(name) }
    }
  }

  commonest(by_district, parcels, day) + commonest(by_region, parcels, day) + grades + schemes
}

// This is a list of one, or of none if there are no origins.
fn commonest(origins: [Claim], parcels: [Parcel], day: Date) -> List<Claim> {
  claim origins.is_empty() or (result.size == 1 and origins.has(result[0]))

  main = origins.max_by(origin => origin.qualifying_bags(parcels, day)) else return []
  [main]
}

pub fn surviving(parcels: [Parcel], day: Date) -> List<Claim> {
  claim every said: Claim { result.has(said) == is_true_of_every_bag(said, parcels, day) }

  candidates(parcels, day).filter(candidate => candidate.survives(parcels, day))
}

// The claims that a group would lose if these parcels joined it.
pub fn lost_by_adding(group: [Parcel], added: [Parcel], day: Date) -> List<Claim> {
  claim every said: Claim {
    result.has(said)
      == (is_true_of_every_bag(said, group, day)
        and not is_true_of_every_bag(said, group + added, day))
  }

  surviving(group, day).filter(said => added.any(part => not said.is_true_of(part.delivery, day)))
}

pub fn Claim.qualifying_bags(self, parcels: [Parcel], day: Date) -> Int {
  parcels.sum(part => if @is_true_of(part.delivery, day) { Int(part.bags) } else { 0 })
}

pub fn Claim.lost_by(self, parcels: [Parcel], day: Date) -> List<Parcel> {
  claim identical(result, parcels.filter(part => not qualifies(part.delivery, self, day)))

  parcels.filter(part => not @is_true_of(part.delivery, day))
}

pub fn districts_of(parcels: [Parcel]) -> List<Text> {
  claim every name: Text {
    result.has(name) == any part in parcels { part.delivery.district == name }
  }

  var names = List<Text>()
  for part in parcels {
    if not names.has(part.delivery.district) { names.push(part.delivery.district) }
  }

  names
}
