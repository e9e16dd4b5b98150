import ./delivery { Tenths }
import ./fixtures { Spot, place_of, sound }

// With only three places, most moves find some bags to move.
type NearSpot = Spot where it <= 2

test "a split takes the lowest numbers, and shares out an uneven weight exactly" {
  var held = Holding(Delivery { ..sound(3), weight: 190.0 }, :stock)
  held.move(1, :stock, :lot(1))
  expect held.ranges_at(:lot(1)) == [BagRange { first: 1, last: 1 }]
  expect held.ranges_at(:stock) == [BagRange { first: 2, last: 3 }]
  expect (held.weight_at(:lot(1)), held.weight_at(:stock)) == (633, 1267)
}

test "a split that's taken back leaves one run" {
  var held = Holding(sound(40), :stock)
  held.move(15, :stock, :lot(1))
  held.move(15, :lot(1), :stock)
  expect held.runs == [Run { bags: 40, place: :stock }]
}

test "runs agree with carrying the bags one by one" (
  moves: List<(u8, NearSpot, NearSpot)>,
  extra: u8,
) {
  weight = 23 * 625 + Int(extra)
  var held = Holding(Delivery { ..sound(23), weight: Tenths.units(weight) }, :stock)
  var model = List.filled(23, Place.stock)
  for (wanted, from_spot, to_spot) in moves {
    (from, to) = (place_of(from_spot), place_of(to_spot))
    if from == to { continue }
    bags = Int(wanted) % (model.count(place => place == from) + 1)
    held.move(bags, from, to)
    for _ in 0..bags { model[model.find(from) else panic("it was counted")] = to }
  }

  places = [place_of(0), place_of(1), place_of(2)]
  for place in places {
    expect held.bags_at(place) == model.count(it => it == place)
    expect held.places().has(place) == model.has(place)
    for index, actual in model {
      expect held.ranges_at(place).any(it => it.first <= index + 1 <= it.last) == (actual == place)
    }
  }

  expect places.sum(place => held.weight_at(place)) == weight
}
