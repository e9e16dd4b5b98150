// The things that a seller can say about a group of bags. Each holds only if every bag qualifies.
import time { Date }
import ./book { Book }
import ./delivery { Delivery, Figure, Measure, Scheme, has_valid_certificate }
import ./districts { Region, region_of }
import ./parcel { Parcel, cargo_of, is_aboard }

// The most of each defect that a grade allows, as a percentage of the beans that were cut.
pub table Grade | label: Str | mouldy: Figure | slaty: Figure | other_defects: Figure {
  one           | "Grade I"  | 3.0            | 3.0           | 3.0
  two           | "Grade II" | 4.0            | 8.0           | 6.0
}

pub type Claim = district(Text) | region(Region) | grade(Grade) | certified(Scheme)

// A reading that hasn't been taken is never within a limit.
pub fn is_within(delivery: Delivery, measure: Measure, most: Figure) -> Bool {
  delivery.readings.get(measure) is some(figure) and figure <= most
}

pub fn Claim.is_true_of(self, delivery: Delivery, day: Date) -> Bool {
  match self {
    :district(name) => delivery.district == name
    :region(region) => region_of(delivery.district) == region
    :grade(grade) => is_within(delivery, :mouldy, grade.mouldy)
      and is_within(delivery, :slaty, grade.slaty)
      and is_within(delivery, :other_defects, grade.other_defects)
    :certified(scheme) => delivery.certificate_on(scheme, day) is not none
  }
}

pub fn Claim.survives(self, parcels: [Parcel], day: Date) -> Bool {
  // Nothing is said of an empty group, and no grade is given without a whole cut test.
  claim if parcels.is_empty() { not result }
  claim if result and self is :grade(_) {
    every part in parcels {
      part.delivery.readings.has(:mouldy)
        and part.delivery.readings.has(:slaty)
        and part.delivery.readings.has(:other_defects)
    }
  }

  claim if self is :certified(scheme) {
    result
      == (not parcels.is_empty()
        and every part in parcels { has_valid_certificate(part.delivery, scheme, day) })
  }

  not parcels.is_empty() and parcels.all(part => @is_true_of(part.delivery, day))
}

// This follows the rule from the book itself: one uncertified bag in any lot is enough to stop it.
pub proof fn no_uncertified_bag_ships_as_certified(
  book: Book,
  shipment: Int,
  scheme: Scheme,
  ships_on: Date,
) {
  claim if cargo_of(book, shipment) returns cargo {
    if Claim.certified(scheme).survives(cargo, ships_on) {
      every _, held in book.holdings {
        if is_aboard(book, held, shipment) {
          has_valid_certificate(held.delivery, scheme, ships_on)
        }
      }
    }
  }
}

// The claims that are worth asking about. The origins are those that most of the bags have.
pub fn candidates(parcels: [Parcel], day: Date) -> List<Claim> {
  names = districts_of(parcels)
  by_district = names.map(name => Claim.district(name))
  by_region = names.filter_map(name => region_of(name)).map(region => Claim.region(region))
  var found = List<Claim>()
  for origins in [by_district, by_region] {
    if origins.max_by(origin => origin.qualifying_bags(parcels, day)) is some(main) {
      found.push(main)
    }
  }

  found
    + Grade.all.map(grade => Claim.grade(grade))
    + Scheme.all.map(scheme => Claim.certified(scheme))
}

pub fn surviving(parcels: [Parcel], day: Date) -> List<Claim> {
  candidates(parcels, day).filter(candidate => candidate.survives(parcels, day))
}

pub fn Claim.qualifying_bags(self, parcels: [Parcel], day: Date) -> Int {
  parcels.sum(part => if @is_true_of(part.delivery, day) { Int(part.bags) } else { 0 })
}

pub fn Claim.lost_by(self, parcels: [Parcel], day: Date) -> List<Parcel> {
  parcels.filter(part => not @is_true_of(part.delivery, day))
}

pub fn districts_of(parcels: [Parcel]) -> List<Text> {
  var names = List<Text>()
  for part in parcels {
    if not names.has(part.delivery.district) { names.push(part.delivery.district) }
  }

  names
}
