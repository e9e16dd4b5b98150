// How the readings of several parcels combine, and whether the result is within a limit.
import ./contract { Limit }
import ./delivery { Delivery, Figure, Measure, tenths_of }
import ./parcel { Parcel, amount_in, total_weight }

pub type Hundredths = Decimal(2)

// A verdict is unknown when there's no cocoa to judge, or a reading that it needs is missing.
pub type Verdict = met | broken | unknown

// Every reading is there, and the worst of them or their exact mean by weight is within the limit.
pub spec fn keeps_limit(parcels: [Parcel], limit: Limit, most: Figure) -> Bool {
  (every part in parcels { part.delivery.readings.has(limit.measure) }) and match limit.method {
    :worst => every part in parcels { tenths_of(part.delivery, limit.measure) <= most.units }
    :average =>
      amount_in(parcels, :weighted(limit.measure)) <= most.units * amount_in(parcels, :weight)
  }
}

pub fn judge(parcels: [Parcel], limit: Limit, most: Figure) -> Verdict {
  claim (result == :met) == (not parcels.is_empty() and keeps_limit(parcels, limit, most))

  // The next two follow from that, and are here to catch a slip in `keeps_limit` or `amount_in`.
  // A missing reading never counts as a pass, and nor does an empty group.
  claim if result == :met {
    not parcels.is_empty() and every part in parcels { part.delivery.readings.has(limit.measure) }
  }

  // An average passes just when the mean by weight is within it, with no rounding.
  claim if limit.method == :average and is_measured(parcels, limit.measure) {
    (result == :met)
      == (parcels.sum(part => part.weight * tenths_of(part.delivery, limit.measure))
        <= most.units * parcels.sum(part => Int(part.weight)))
  }

  measure = limit.measure
  if limit.method == :worst and parcels.any(part => is_above(part, measure, most)) {
    return :broken
  }

  if not is_measured(parcels, measure) { return :unknown }
  if limit.method == :average
      and weighted_sum(parcels, measure) > most.units * total_weight(parcels) {
    return :broken
  }

  :met
}

pub fn is_above(part: Parcel, measure: Measure, most: Figure) -> Bool {
  part.delivery.readings.get(measure) is some(figure) and figure > most
}

fn is_measured(parcels: [Parcel], measure: Measure) -> Bool {
  claim result
    == (parcels.size > 0 and every part in parcels { part.delivery.readings.has(measure) })

  not parcels.is_empty() and parcels.all(part => part.delivery.readings.has(measure))
}

fn weighted_sum(parcels: [Parcel], measure: Measure) -> Int {
  parcels.sum(part => part.weight * reading_of(part, measure).units)
}

fn reading_of(part: Parcel, measure: Measure) -> Figure {
  part.delivery.readings.get(measure) else panic("the parcels were found to be measured")
}

// The group's figure, or none if any reading is missing. An average is rounded up, so that one
// that's over its limit never looks as if it's within it.
pub fn combined(parcels: [Parcel], limit: Limit) -> Hundredths? {
  claim (result is not none) == is_measured(parcels, limit.measure)
  claim if result is some(shown) {
    every most: Figure {
      (shown.units <= most.units * 10) == keeps_limit(parcels, limit, most)
    }
  }

  if not is_measured(parcels, limit.measure) { return none }
  Hundredths.units(match limit.method {
    :average => (weighted_sum(parcels, limit.measure) * 10).ceil_div(total_weight(parcels))
    :worst => try parcels.map(part => reading_of(part, limit.measure).units * 10).max()
  })
}

// How hard the parcels that have a reading pull an average above its limit, or below it if `amount`
// is negative, and what they weigh. Both can be added up parcel by parcel, as an average can't. The
// average is `amount / weight` over its limit.
pub data Pull { amount: Int = 0, weight: Int = 0 }

// This is above 0 just when the mean by weight of the readings that were taken is over `most`.
pub spec fn pull_of(parcels: [Parcel], measure: Measure, most: Figure) -> Int {
  parcels.sum(part => if part.delivery.readings.has(measure) {
    part.weight * (tenths_of(part.delivery, measure) - most.units)
  } else {
    0
  })
}

pub fn pull(parcels: [Parcel], measure: Measure, most: Figure) -> Pull {
  claim result.amount == pull_of(parcels, measure, most)

  var total = Pull {}
  for part in parcels {
    total = total.plus(part.delivery, part.weight, measure, most)
  }

  total
}

// The pull with this much more of a delivery. `weight` is negative for cocoa that's taken out.
pub fn Pull.plus(self, given: Delivery, weight: Int, measure: Measure, most: Figure) -> Pull {
  figure = given.readings.get(measure) else return self
  Pull { amount: @amount + weight * (figure.units - most.units), weight: @weight + weight }
}

// The average is within its limit, or else it's no higher than before and no harder to dilute.
pub fn Pull.is_no_worse_than(self, before: Pull) -> Bool {
  if @amount <= 0 { return true }
  @amount <= before.amount and i128(@amount) * before.weight <= i128(before.amount) * @weight
}
