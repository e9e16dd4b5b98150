// What the office knows about a delivery, wherever its bags are now.
import json { Json }
import time { Date }
import ./spelling { looks_blank }

// This limit and the one on weight are far above any real load. They keep every sum of products
// exact.
pub const max_bags = 100_000

pub type BagCount = Int where 1 <= it <= max_bags
pub type Tenths = Decimal(1)
pub type Kilograms = Tenths where 0 <= it <= 10_000_000

// A reading, or a contract's limit on one.
pub type Figure = Tenths where 0 <= it <= 1000

// What a delivery's bags may weigh on average, in kilograms.
pub const lightest_bag = 50
pub const heaviest_bag = 75

pub fn is_likely_weight(bags: BagCount, weight: Tenths) -> Bool {
  bags * lightest_bag * 10 <= weight.units <= bags * heaviest_bag * 10
}

pub table Measure | label: Str      | unit: Str    | most: Int {
  moisture        | "Moisture"      | "%"          | 100
  bean_count      | "Bean count"    | " per 100 g" | 1000
  mouldy          | "Mouldy beans"  | "%"          | 100
  slaty           | "Slaty beans"   | "%"          | 100
  other_defects   | "Other defects" | "%"          | 100
}

// The office's sheets have 0 for a moisture or a bean count that wasn't taken. A defect can be 0.
pub fn is_reading(measure: Measure, figure: Figure) -> Bool {
  figure > 0.0 or measure is not (:moisture | :bean_count)
}

// A measure that's left out hasn't been taken.
pub type Readings { pub readonly taken: Map<Measure, Figure> }
  claim every measure, figure in @taken { is_reading(measure, figure) }

pub fn Readings.new(figures: Map<Measure, Figure>) -> Readings {
  claim every measure: Measure {
    result.get(measure)
      == if figures.get(measure) is some(figure) and is_reading(measure, figure) {
        some(figure)
      } else {
        none
      }
  }

  var taken = copy figures
  taken.retain((measure, figure) => is_reading(measure, figure))
  Readings { taken }
}

pub fn Readings.get(self, measure: Measure) -> Figure? { @taken.get(measure) }

pub fn Readings.has(self, measure: Measure) -> Bool { @taken.has(measure) }

// A 0 in a backup or an older saved book is dropped as it's read.
pub Readings is StandIn {
  fn stand_in(self) -> Map<Measure, Figure> { copy @taken }

  fn from_stand_in(take figures: Map<Measure, Figure>) -> Readings? { Readings(figures) }
}

pub table Scheme | label: Str            | initials: Str {
  fairtrade      | "Fairtrade"           | "FT"
  rainforest     | "Rainforest Alliance" | "RA"
  organic        | "Organic"             | "ORG"
}

pub data Certificate { scheme: Scheme, number: Text, valid_from: Date, valid_until: Date }

// Every bag weighs at least a kilogram, so none can drop out of an average.
pub data Delivery {
  waybill: Text,
  society: Text,
  district: Text,
  received: Date,
  bags: BagCount,
  weight: Kilograms,
  readings: Readings,
  certificates: List<Certificate>,
} where weight.units >= bags * 10

pub Delivery is Json

// These are the facts that can't be corrected once any of the bags have sailed.
pub fn Delivery.is_same_load(self, other: Delivery) -> Bool {
  @waybill == other.waybill and @bags == other.bags and @weight == other.weight
}

// A reading in tenths. Each claim that uses this says too that the reading is there.
pub spec fn tenths_of(delivery: Delivery, measure: Measure) -> Int {
  delivery.readings.get(measure)?.units else 0
}

// A certificate's first and last days both count. One with no number can't be traced, so it's never
// valid.
pub spec fn is_valid_for(held: Certificate, scheme: Scheme, day: Date) -> Bool {
  held.scheme == scheme
    and not looks_blank(held.number)
    and held.valid_from <= day <= held.valid_until
}

pub spec fn has_valid_certificate(delivery: Delivery, scheme: Scheme, day: Date) -> Bool {
  any held in delivery.certificates { is_valid_for(held, scheme, day) }
}

pub fn Delivery.certificate_on(self, scheme: Scheme, day: Date) -> Certificate? {
  claim (result is not none) == has_valid_certificate(self, scheme, day)
  claim if result is some(found) {
    @certificates.has(found) and is_valid_for(found, scheme, day)
  }

  @certificates.first_where(held => held.scheme == scheme and held.covers(day))
}

pub fn Certificate.covers(self, day: Date) -> Bool {
  @valid_from <= day <= @valid_until and not looks_blank(@number)
}

// The weight of the first `count` bags, in tenths of a kilogram. A delivery is weighed whole, so
// any run of its bags weighs the difference between two of these, and rounding loses nothing.
pub fn Delivery.weight_of_first(self, count: Int) -> Int {
  require 0 <= count <= @bags
  claim if count == 0 { result == 0 }
  claim if count == @bags { result == @weight.units }
  claim result == share_of_first(self, count)

  @weight.units * count / @bags
}

// It's those bags' share of the delivery's weight, rounded down.
pub spec fn share_of_first(delivery: Delivery, count: Int) -> Int {
  opaque

  claim if count == 0 { result == 0 }
  claim if count == delivery.bags { result == delivery.weight.units }

  delivery.weight.units * count / delivery.bags
}
