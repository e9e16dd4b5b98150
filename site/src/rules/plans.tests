import ./fixtures {
  Demands, FewRecipes, Recipe, certified, limited, loaded, order, over_both_averages, reading,
  sound,
}
import ./filling { plan_filling }
import ./parcel { cargo_of }
import ./review { is_ready }
import ./swaps { make_swaps }
import ./delivery { Delivery }

test "a plan draws on several deliveries, and uses no bag twice" {
  bad = reading(sound(10), :slaty, 5.0)
  shipment = limited(order(20), :slaty, 3.0)
  enough =
    plan_swaps(loaded(shipment, [bad, bad], [sound(14), sound(6)]), 1) else panic("there's a plan")
  expect enough.swaps.map(it => (it.outgoing, it.incoming, it.bags))
    == [(1, 3, 10), (2, 4, 6), (2, 3, 4)]
  expect enough.outcome == :ready
  expect plan_swaps(loaded(shipment, [bad, bad], [sound(19)]), 1)?.outcome == some(:spoiled)
}

test "dry bags that have to go are replaced along with the damp ones that they carried" {
  var shipment = limited(order(20), :moisture, 7.5)
  shipment.contract.schemes = [:organic]
  damp = certified(reading(sound(10), :moisture, 8.0), :organic)
  good = certified(reading(sound(500), :moisture, 7.2), :organic)
  plan = plan_swaps(loaded(shipment, [sound(10), damp], [good]), 1)
  expect plan?.outcome == some(:ready)
}

test "a plan is accepted, and ends as it promised" (
  aboard: List<Recipe>,
  stock: List<Recipe>,
  demands: Demands,
) {
  deliveries = aboard.map(it => it.delivery())
  shipment = demands.shipment(max(1, deliveries.sum(it => Int(it.bags))))
  var book = loaded(shipment, deliveries, stock.map(it => it.delivery()))
  plan = plan_swaps(book, 1) else return
  make_swaps(edit book, 1, plan.swaps)
  expect status_of(shipment, cargo_of(book, 1)) == plan.outcome
}

test "a plan meets the contract whenever faultless stock could replace the cargo" (
  aboard: FewRecipes,
  stock: FewRecipes,
  spare: Recipe,
  demands: Demands,
) {
  deliveries = aboard.map(it => it.delivery())
  if deliveries.is_empty() { return }
  shipment = demands.shipment(deliveries.sum(it => Int(it.bags)))

  // This keeps every term, though perhaps only just.
  within = Recipe { ..spare, wetness: spare.wetness % 4, smallness: spare.smallness % 7, flaw: 0 }
  enough = Delivery {
    ..certified(sound(shipment.contract.bags), :organic),
    readings: within.delivery().readings,
  }

  var book = loaded(shipment, deliveries, stock.map(it => it.delivery()) + [enough])
  make_swaps(edit book, 1, plan_swaps(book, 1)?.swaps else [])
  expect is_ready(shipment, cargo_of(book, 1))
}

test "no swap, plan or filling brings in cocoa that comes after the ship has gone" (
  aboard: FewRecipes,
  stock: FewRecipes,
  demands: Demands,
) {
  shipment = demands.shipment(100)
  book = loaded(shipment, aboard.map(it => it.delivery()), stock.map(it => it.delivery()))
  now = situation_of(book, 1) else panic("there's a shipment")
  singles = spoilers(shipment, now.cargo).flat_map(spoiler => swaps_for(now, spoiler))
  swaps = singles + (plan_swaps(book, 1)?.swaps else [])
  for id in swaps.map(it => it.incoming) + plan_filling(book, 1).map(it => it.id) {
    expect book.holdings.get(id) is some(held) and held.delivery.received <= shipment.ships_on
  }
}

test "a shortened search still finds a plan, though the stock can't help the first 260 spoilers" {
  set_time_limit(120s)
  var book = over_both_averages(260, 480)
  now = situation_of(book, 1) else panic("there's a shipment")
  shortlisted = shortlist(now, spoilers(now.shipment, now.cargo)).map(it => it.parcel.id)
  expect shortlisted.sorted() == List.filled_by(250, at => if at < 125 { at + 1 } else { at + 136 })
  plan = plan_swaps(book, 1) else panic("there's a plan")
  expect plan.swaps.map(it => (it.outgoing, it.bags))[..2] == [(261, 60), (262, 60)]
  expect plan.swaps.size == 20 and plan.outcome == :spoiled
  make_swaps(edit book, 1, plan.swaps)
}
