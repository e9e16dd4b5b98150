import ./fixtures { Demands, Recipe, limited, loaded, order, reading, sound }
import ./parcel { cargo_of }
import ./review { status_of }

test "damp cocoa is used once there's dry cocoa to carry it" {
  book =
    loaded(limited(order(18), :moisture, 7.5), [], [reading(sound(10), :moisture, 8.0), sound(10)])
  expect plan_filling(book, 1).map(part => (part.id, Int(part.bags))) == [(2, 10), (1, 8)]
}

test "filling never spoils or overfills a shipment" (stock: List<Recipe>, demands: Demands) {
  shipment = demands.shipment(40)
  var book = loaded(shipment, [], stock.map(it => it.delivery()))
  picked = plan_filling(book, 1)
  _ = pack_lot(edit book, 1, picked)
  expect status_of(shipment, cargo_of(book, 1)) is :ready | :short(_)
}
