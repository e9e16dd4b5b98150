import ./fixtures { Demands, FewRecipes, Recipe, limited, loaded, order, reading, sound }
import ./parcel { cargo_of, parcels_at }
import ./regrouping { make_lot }
import ./review { status_of }

test "damp cocoa is used once there's dry cocoa to carry it" {
  book =
    loaded(limited(order(18), :moisture, 7.5), [], [reading(sound(10), :moisture, 8.0), sound(10)])
  expect plan_filling(book, 1).map(part => (part.id, Int(part.bags))) == [(2, 10), (1, 8)]
}

test "two deliveries that each make up for the other are taken by turns, and listed once" {
  shipment = limited(limited(order(50), :moisture, 7.5), :bean_count, 100.0)
  (dry, damp) = (reading(sound(20), :bean_count, 105.0), reading(sound(20), :moisture, 8.0))
  book = loaded(shipment, [reading(sound(1), :bean_count, 100.0)], [dry, damp])
  expect plan_filling(book, 1).map(part => (part.id, Int(part.bags))) == [(3, 20), (2, 20)]
}

// README.md gives this example. Ten at 7.0 and ten at 8.0 would have made 20.
test "a filling doesn't go back on a choice, so it can miss a better blend" {
  stock = [sound(10), reading(sound(5), :moisture, 8.4), reading(sound(10), :moisture, 8.0)]
  book = loaded(limited(order(20), :moisture, 7.5), [], stock)
  expect plan_filling(book, 1).map(part => (part.id, Int(part.bags))) == [(1, 10), (2, 5), (3, 1)]
}

test "filling never spoils or overfills a shipment" (stock: List<Recipe>, demands: Demands) {
  shipment = demands.shipment(40)
  var book = loaded(shipment, [], stock.map(it => it.delivery()))
  picked = plan_filling(book, 1)
  _ = make_lot(edit book, 1, picked)
  expect status_of(shipment, cargo_of(book, 1)) is :ready | :short(_)
}

test "a filling stops short only when any one more bag would spoil the shipment" (
  aboard: FewRecipes,
  stock: FewRecipes,
  demands: Demands,
) {
  shipment = Demands { ..demands, averages: true }.shipment(90)
  var book = loaded(shipment, aboard.map(it => it.delivery()), stock.map(it => it.delivery()))
  was_sound = status_of(shipment, cargo_of(book, 1)) is :short(_)
  lot = make_lot(edit book, 1, plan_filling(book, 1))
  expect plan_filling(book, 1).is_empty()
  status = status_of(shipment, cargo_of(book, 1))
  if was_sound { expect status is (:ready | :short(_)) }
  if total_bags(cargo_of(book, 1)) >= 90 { return }
  for part in parcels_at(book, :stock) {
    var fuller = copy book
    fuller.move_bags(part.id, 1, :stock, :lot(lot))
    expect status_of(shipment, cargo_of(fuller, 1)) is (:spoiled | :untested)
  }
}
