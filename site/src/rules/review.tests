import ./blend { combined }
import ./delivery { Delivery }
import ./fixtures {
  Demands, Recipe, certified, day, from_district, limited, loaded, order, reading, sound,
}
import ./parcel { cargo_of }

fn cargo(deliveries: [Delivery]) -> List<Parcel> { cargo_of(loaded(order(1), deliveries), 1) }

fn blamed(shipment: Shipment, parcels: [Parcel]) -> List<(Int, List<Fault>)> {
  spoilers(shipment, parcels).map(it => (it.parcel.id, it.faults))
}

test "moisture is averaged by weight, and not by bags" {
  heavy_and_wet = Delivery { ..reading(sound(10), :moisture, 8.0), weight: 700.0 }
  parcels = cargo([Delivery { ..sound(10), weight: 550.0 }, heavy_and_wet])
  shipment = limited(order(20), :moisture, 7.5)
  expect combined(parcels, :moisture) == some(7.56)
  expect combined(parcels, :wettest) == some(8.0)
  expect status_of(shipment, parcels) == :spoiled
  expect blamed(shipment, parcels) == [(2, [:above(:moisture, 7.5)])]
}

test "an average at its limit passes and blames nobody, but the worst value can still fail" {
  parcels = cargo([sound(10), reading(sound(10), :moisture, 8.0)])
  shipment = limited(order(20), :moisture, 7.5)
  expect is_ready(shipment, parcels) and blamed(shipment, parcels).is_empty()
  expect is_ready(limited(shipment, :wettest, 8.0), parcels)
  expect blamed(limited(shipment, :wettest, 7.9), parcels) == [(2, [:above(:wettest, 7.9)])]
}

test "an average that's barely over its limit fails, and is shown as over" {
  parcels = cargo([sound(9999), reading(sound(1), :moisture, 7.1)])
  expect judge(parcels, :moisture, 7.0) == :broken
  expect combined(parcels, :moisture) == some(7.01)
}

test "a missing reading holds up only the contracts that limit it" {
  parcels = cargo([sound(19), reading(sound(1), :moisture, none)])
  shipment = limited(limited(order(20), :moisture, 99.0), :wettest, 99.0)
  expect status_of(shipment, parcels) == :untested
  expect combined(parcels, :moisture) is none
  expect blamed(shipment, parcels) == [(2, [:missing(:moisture)])]
  expect is_ready(limited(order(20), :slaty, 3.0), parcels)
}

test "a bad reading breaks a worst-value limit even while another is missing" {
  expect judge(
    cargo([reading(sound(1), :slaty, 9.0), reading(sound(1), :slaty, none)]),
    :slaty,
    3.0,
  ) == :broken
}

test "the count has to be exact" {
  expect status_of(limited(order(20), :slaty, 3.0), []) == :short(20)
  expect status_of(order(20), cargo([sound(19)])) == :short(1)
  expect status_of(order(20), cargo([sound(22)])) == :over(2)
}

test "a wrong district and a certificate that starts too late are both named" {
  var shipment = order(10)
  shipment.contract.districts = ["Tepa"]
  shipment.contract.schemes = [:organic]
  stray = from_district(certified(sound(5), :organic, from: "2027-02-02"), "Suhum")
  parcels = cargo([certified(sound(5), :organic), stray])
  expect blamed(shipment, parcels) == [(2, [:wrong_district, :uncertified(:organic)])]
}

test "one late bag breaks a contract that sets no terms, even a short or an untested one" {
  parcels = cargo([
    reading(sound(9), :moisture, none),
    Delivery { ..sound(1), received: day(each("2027-02-02", "9999-12-31")) },
  ])
  expect blamed(order(10), parcels) == [(2, [:late])]
  for shipment in [order(10), order(20), limited(order(10), :moisture, 7.5)] {
    expect status_of(shipment, parcels) == :spoiled
  }
}

test "a full shipment is ready exactly when nobody is blamed" (
  recipes: List<Recipe>,
  demands: Demands,
) {
  parcels = cargo(recipes.map(it => it.delivery()))
  if parcels.is_empty() { return }
  shipment = demands.shipment(total_bags(parcels))
  expect is_ready(shipment, parcels) == spoilers(shipment, parcels).is_empty()
}
