// Where each bag of one delivery is.
import json { Json }
import ./delivery { BagCount, Delivery }

pub type Place = stock | lot(Int)

// Bags with consecutive numbers that are in the same place.
pub data Run { bags: BagCount, place: Place }

// The runs are in the order of the bags' numbers, so a bag can't be in two places.
pub type Holding { pub readonly delivery: Delivery, pub readonly runs: List<Run> }
  // However a delivery is split, its parts add up to the bags that came in.
  claim @runs.sum(run => Int(run.bags)) == @delivery.bags

pub Holding is Json

pub fn Holding.new(take delivery: Delivery, place: Place) -> Holding {
  runs: List<Run> = [Run { bags: delivery.bags, place }]
  Holding { delivery, runs }
}

pub fn Holding.bags_at(self, place: Place) -> Int {
  claim result == count_at(@runs, place)

  @runs.sum(run => if run.place == place { Int(run.bags) } else { 0 })
}

spec fn total(runs: [Run]) -> Int { runs.sum(run => Int(run.bags)) }

pub spec fn count_at(runs: [Run], place: Place) -> Int {
  runs.sum(run => if run.place == place { Int(run.bags) } else { 0 })
}

// Moves the lowest-numbered bags among those at `from`.
pub fn Holding.move(edit self, bags: Int, from: Place, to: Place) {
  require from != to and 0 <= bags <= @bags_at(from)
  claim identical(@delivery, old @delivery)
  claim count_at(@runs, from) == count_at(old @runs, from) - bags
  claim count_at(@runs, to) == count_at(old @runs, to) + bags
  claim every other: Place {
    other == from or other == to or count_at(@runs, other) == count_at(old @runs, other)
  }

  var runs = List<Run>(), left = bags
  for at, run in @runs {
    invariant left == max(0, bags - count_at(@runs[..at], from))
    invariant total(runs) == total(@runs[..at])
    invariant count_at(runs, from) == count_at(@runs[..at], from) - (bags - left)
    invariant count_at(runs, to) == count_at(@runs[..at], to) + (bags - left)
    invariant every other: Place {
      other == from or other == to or count_at(runs, other) == count_at(@runs[..at], other)
    }

    moved = if run.place == from { min(left, run.bags) } else { 0 }
    append(edit runs, moved, to)
    append(edit runs, run.bags - moved, run.place)
    left -= moved
  }

  @runs = runs
}

pub fn Holding.return_to_stock(edit self, lot: Int) {
  claim identical(@delivery, old @delivery)
  claim every run in @runs { run.place != :lot(lot) }
  claim every run in @runs {
    run.place == :stock or any earlier in old @runs { earlier.place == run.place }
  }

  claim count_at(@runs, :stock) == count_at(old @runs, :stock) + count_at(old @runs, :lot(lot))
  claim every other: Int {
    other == lot or count_at(@runs, :lot(other)) == count_at(old @runs, :lot(other))
  }

  claim count_at(old @runs, :lot(lot)) > 0 or identical(self, old self)

  bags = @bags_at(:lot(lot))
  if bags > 0 { @move(bags, :lot(lot), :stock) }
}

// Returns none for a new count while the bags are split, since nothing says which part it changes.
pub fn Holding.corrected(self, delivery: Delivery) -> Holding? {
  if delivery.bags == @delivery.bags { return Holding { delivery, runs: @runs } }
  [only] = @runs else return none
  Holding(delivery, only.place)
}

// Neighbours in the same place are joined, so a split that's taken back leaves no trace.
fn append(edit runs: List<Run>, bags: Int, place: Place) {
  if bags == 0 { return }
  if runs.last()?.place == place {
    runs[runs.size - 1].bags += bags
  } else {
    runs.push(Run { bags, place })
  }
}

// Bags are numbered from 1, and a range includes both of its ends.
pub data BagRange { first: Int, last: Int }

pub fn Holding.ranges_at(self, place: Place) -> List<BagRange> {
  var ranges = List<BagRange>(), passed = 0
  for run in @runs {
    if run.place == place {
      ranges.push(BagRange { first: passed + 1, last: passed + run.bags })
    }

    passed += run.bags
  }

  ranges
}

pub fn Holding.weight_at(self, place: Place) -> Int { weight_of(@delivery, @ranges_at(place)) }

// The weight of these bags, in tenths of a kilogram.
pub fn weight_of(delivery: Delivery, ranges: [BagRange]) -> Int {
  ranges.sum(it => delivery.weight_of_first(it.last) - delivery.weight_of_first(it.first - 1))
}

// Each place that has any of the bags, in the order of their numbers.
pub fn Holding.places(self) -> List<Place> {
  var places = List<Place>()
  for run in @runs {
    if not places.has(run.place) { places.push(run.place) }
  }

  places
}
