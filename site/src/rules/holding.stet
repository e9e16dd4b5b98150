// Where each bag of one delivery is.
import json { Json }
import ./delivery { BagCount, Delivery, share_of_first }

pub type Place = stock | lot(Int)

// Bags with consecutive numbers that are in the same place.
pub data Run { bags: BagCount, place: Place }

// The runs are in the order of the bags' numbers, so a bag can't be in two places.
pub type Holding { pub readonly delivery: Delivery, pub readonly runs: List<Run> }
  // However a delivery is split, its parts add up to the bags that came in.
  claim @runs.sum(run => Int(run.bags)) == @delivery.bags

pub Holding is Json

pub fn Holding.new(take delivery: Delivery, place: Place) -> Holding {
  runs: List<Run> = [Run { bags: delivery.bags, place }]
  Holding { delivery, runs }
}

pub fn Holding.bags_at(self, place: Place) -> Int {
  claim result == count_at(@runs, place)

  @runs.sum(run => if run.place == place { Int(run.bags) } else { 0 })
}

spec fn total(runs: [Run]) -> Int { runs.sum(run => Int(run.bags)) }

pub spec fn count_at(runs: [Run], place: Place) -> Int {
  runs.sum(run => if run.place == place { Int(run.bags) } else { 0 })
}

// Where the bag with this number is. Each number from 1 to the count has a place, and no other
// does.
pub spec fn place_of_bag(runs: [Run], number: Int) -> Place? {
  claim (result is not none) == (1 <= number <= total(runs))
  claim if result is some(place) {
    any run in runs { run.place == place }
  }

  last = runs.last() else return none
  earlier = runs[..runs.size - 1]
  if total(earlier) < number <= total(runs) { last.place } else { place_of_bag(earlier, number) }
}

// Each numbered bag is where it was, unless it went from the one place to the other.
pub spec fn moves_only(before: [Run], after: [Run], from: Place, to: Place) -> Bool {
  every number: Int {
    place_of_bag(after, number) == place_of_bag(before, number)
      or (place_of_bag(before, number) == from and place_of_bag(after, number) == to)
  }
}

// Moves the lowest-numbered bags among those at `from`.
pub fn Holding.move(edit self, bags: Int, from: Place, to: Place) {
  require from != to and 0 <= bags <= @bags_at(from)
  claim identical(@delivery, old @delivery)
  claim count_at(@runs, from) == count_at(old @runs, from) - bags
  claim count_at(@runs, to) == count_at(old @runs, to) + bags
  claim every other: Place {
    other == from or other == to or count_at(@runs, other) == count_at(old @runs, other)
  }

  claim moves_only(old @runs, @runs, from, to)

  var runs = List<Run>(), left = bags
  for at, run in @runs {
    invariant left == max(0, bags - count_at(@runs[..at], from))
    invariant total(runs) == total(@runs[..at])
    invariant count_at(runs, from) == count_at(@runs[..at], from) - (bags - left)
    invariant count_at(runs, to) == count_at(@runs[..at], to) + (bags - left)

    // Every other place keeps its count.
    invariant every other: Place {
      other == from or other == to or count_at(runs, other) == count_at(@runs[..at], other)
    }

    moved = if run.place == from { min(left, run.bags) } else { 0 }
    append(edit runs, moved, to)
    append(edit runs, run.bags - moved, run.place)
    left -= moved
  }

  @runs = runs
}

pub fn Holding.return_to_stock(edit self, lot: Int) {
  claim identical(@delivery, old @delivery)
  claim every run in @runs { run.place != :lot(lot) }
  claim every run in @runs {
    run.place == :stock or any earlier in old @runs { earlier.place == run.place }
  }

  claim count_at(@runs, :stock) == count_at(old @runs, :stock) + count_at(old @runs, :lot(lot))
  claim every other: Int {
    other == lot or count_at(@runs, :lot(other)) == count_at(old @runs, :lot(other))
  }

  claim moves_only(old @runs, @runs, :lot(lot), :stock)
  claim count_at(old @runs, :lot(lot)) > 0 or identical(self, old self)

  bags = @bags_at(:lot(lot))
  if bags > 0 { @move(bags, :lot(lot), :stock) }
}

// Returns none for a new count while the bags are split, since nothing says which part it changes.
pub fn Holding.corrected(self, delivery: Delivery) -> Holding? {
  if delivery.bags == @delivery.bags { return Holding { delivery, runs: @runs } }
  [only] = @runs else return none
  Holding(delivery, only.place)
}

// Neighbours in the same place are joined, so a split that's taken back leaves no trace.
fn append(edit runs: List<Run>, bags: Int, place: Place) {
  require bags >= 0
  claim total(runs) == total(old runs) + bags
  claim every other: Place {
    count_at(runs, other) == count_at(old runs, other) + if other == place { bags } else { 0 }
  }

  claim every number: Int {
    place_of_bag(runs, number)
      == if total(old runs) < number <= total(runs) {
        some(place)
      } else {
        place_of_bag(old runs, number)
      }
  }

  if bags == 0 { return }
  if runs.last()?.place == place {
    runs[runs.size - 1].bags += bags
  } else {
    runs.push(Run { bags, place })
  }
}

// Bags are numbered from 1, and a range includes both of its ends.
pub data BagRange { first: Int, last: Int }

pub spec fn times_listed(ranges: [BagRange], number: Int) -> Int {
  ranges.count(range => range.first <= number <= range.last)
}

// The ranges have the number of each bag that's in this place once, and no other number.
pub spec fn lists_bags_at(ranges: [BagRange], runs: [Run], place: Place) -> Bool {
  every number: Int {
    times_listed(ranges, number) == if place_of_bag(runs, number) == place { 1 } else { 0 }
  }
}

pub fn Holding.ranges_at(self, place: Place) -> List<BagRange> {
  claim lists_bags_at(result, @runs, place)
  claim result.sum(range => range.last - range.first + 1) == count_at(@runs, place)
  claim every range in result { 1 <= range.first <= range.last <= @delivery.bags }
  claim share_of(@delivery, result) == share_at(@delivery, @runs, place)

  var ranges = List<BagRange>(), passed = 0
  for at, run in @runs {
    invariant passed == total(@runs[..at])

    // The ranges so far have the numbers and the weight of this place's runs so far.
    invariant lists_bags_at(ranges, @runs[..at], place)
    invariant share_of(@delivery, ranges) == share_at(@delivery, @runs[..at], place)

    if run.place == place {
      ranges.push(BagRange { first: passed + 1, last: passed + run.bags })
    }

    passed += run.bags
  }

  ranges
}

// What the bags in this place weigh, in tenths of a kilogram.
pub spec fn share_at(delivery: Delivery, runs: [Run], place: Place) -> Int {
  last = runs.last() else return 0
  earlier = runs[..runs.size - 1]
  share = share_of_first(delivery, total(runs)) - share_of_first(delivery, total(earlier))
  share_at(delivery, earlier, place) + if last.place == place { share } else { 0 }
}

// Rounding moves less than 0.1 kg for each run, so no part counts for too much in an average.
pub proof fn shares_are_fair(delivery: Delivery, runs: [Run], place: Place) {
  spec error =
    share_at(delivery, runs, place) * delivery.bags - count_at(runs, place) * delivery.weight.units
  spec most = runs.count(run => run.place == place) * (delivery.bags - 1)
  claim -most <= error <= most

  if runs.size > 0 { shares_are_fair(delivery, runs[..runs.size - 1], place) }
}

pub fn Holding.weight_at(self, place: Place) -> Int {
  claim result == share_at(@delivery, @runs, place)

  weight_of(@delivery, @ranges_at(place))
}

spec fn share_of(delivery: Delivery, ranges: [BagRange]) -> Int {
  ranges.sum(it => share_of_first(delivery, it.last) - share_of_first(delivery, it.first - 1))
}

// The weight of these bags, in tenths of a kilogram.
pub fn weight_of(delivery: Delivery, ranges: [BagRange]) -> Int {
  require ranges.all(it => 1 <= it.first <= it.last <= delivery.bags)
  claim result == share_of(delivery, ranges)

  ranges.sum(it => delivery.weight_of_first(it.last) - delivery.weight_of_first(it.first - 1))
}

// Each place that has any of the bags, in the order of their numbers.
pub fn Holding.places(self) -> List<Place> {
  claim result.all_distinct(place => place)
  claim every place: Place {
    result.has(place) == any run in @runs { run.place == place }
  }

  var places = List<Place>()
  for run in @runs {
    if not places.has(run.place) { places.push(run.place) }
  }

  places
}

// However a delivery is split, a count of each place finds all its bags and all its weight.
pub proof fn parts_add_up(held: Holding, places: [Place]) {
  require places.all_distinct(place => place), every run in held.runs { places.has(run.place) }
  claim places.sum(place => count_at(held.runs, place)) == held.delivery.bags
  claim places.sum(place => share_at(held.delivery, held.runs, place)) == held.delivery.weight.units

  runs_add_up(held.delivery, held.runs, places)
}

proof fn runs_add_up(delivery: Delivery, runs: [Run], places: [Place]) {
  require places.all_distinct(place => place), every run in runs { places.has(run.place) }
  claim places.sum(place => count_at(runs, place)) == total(runs)
  claim places.sum(place => share_at(delivery, runs, place))
    == share_of_first(delivery, total(runs))

  // The last run adds to just one of the places.
  if runs.last() is some(last) and places.find(last.place) is some(at) {
    earlier = runs[..runs.size - 1]
    runs_add_up(delivery, earlier, places)
    sum_differs_at(places, at, place => count_at(runs, place), place => count_at(earlier, place))
    sum_differs_at(
      places,
      at,
      place => share_at(delivery, runs, place),
      place => share_at(delivery, earlier, place),
    )
  }
}
