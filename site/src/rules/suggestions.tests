import ./blend { combined }
import ./book { Book, Refusal }
import ./contract { Limit }
import ./delivery { Delivery, Tenths }
import ./fixtures {
  Demands, FewRecipes, Recipe, certified, from_district, limited, loaded, order, reading, sound,
}
import ./parcel { cargo_of }
import ./review { spoilers }
import ./situation { situation_of }
import ./swaps { make_swaps }

fn suggested(book: Book) -> List<Swap> {
  now = situation_of(book, 1) else panic("there's a shipment")
  spoilers(now.shipment, now.cargo).flat_map(spoiler => swaps_for(now, spoiler))
}

test "an average is mended with the fewest bags" {
  book =
    loaded(limited(order(20), :moisture, 7.5), [reading(sound(20), :moisture, 8.0)], [sound(30)])
  expect suggested(book) == [Swap { lot: 1, outgoing: 1, incoming: 2, bags: 10 }]
}

test "stock that's untested, or that would break another term, isn't offered" {
  shipment = limited(limited(order(20), :slaty, 3.0), :moisture, 7.5)
  stock = [reading(sound(20), :slaty, none), reading(sound(20), :moisture, 7.6)]
  var book = loaded(shipment, [reading(sound(20), :slaty, 5.0)], stock)
  expect suggested(book).is_empty()
  wet = Swap { lot: 1, outgoing: 1, incoming: 3, bags: 20 }
  expect make_swaps(edit book, 1, [wet]) fails Refusal.harmful_swap
}

test "the best swap replaces every bad bag, keeps the claims and spares certified stock" {
  stock = [sound(19), from_district(sound(20), "Suhum"), certified(sound(20), :organic), sound(25)]
  book = loaded(limited(order(20), :slaty, 3.0), [reading(sound(20), :slaty, 5.0)], stock)
  expect suggested(book).map(swap => (swap.incoming, swap.bags))
    == [(5, 20), (4, 20), (3, 20), (2, 19)]
}

test "a split delivery isn't offered in place of itself" {
  damp = Delivery { ..reading(sound(72), :moisture, 8.0), weight: 4540.0 }
  var book = loaded(limited(order(22), :moisture, 7.5), [damp])
  book.move_bags(1, 50, :lot(1), :stock)
  expect suggested(book) == []
}

test "wetter cocoa isn't offered because its bags are lighter" {
  heavy = Delivery { ..reading(sound(40), :moisture, 9.5), weight: 2640.0 }
  book = loaded(limited(order(40), :moisture, 7.5), [heavy], [reading(sound(40), :moisture, 9.6)])
  expect suggested(book) == []
}

test "drier cocoa isn't offered if its bags are so light that the average would rise" {
  aboard = [reading(sound(10), :moisture, 12.0), reading(sound(10), :moisture, 8.0)]
  light = Delivery { ..reading(sound(10), :moisture, 7.9), weight: 500.0 }
  book = loaded(limited(order(20), :moisture, 7.5), aboard, [light])
  expect suggested(book) == [Swap { lot: 1, outgoing: 1, incoming: 3, bags: 10 }]
}

test "every suggestion is accepted, and does just what it said" (
  aboard: List<Recipe>,
  stock: List<Recipe>,
  demands: Demands,
) {
  set_time_limit(120s)
  shipment = demands.shipment(40)
  var book = loaded(shipment, aboard.map(it => it.delivery()), stock.map(it => it.delivery()))

  // With its second bag in stock, the first parcel has a gap in its numbers.
  if (aboard.first()?.size else 0) > 0 {
    book.move_bags(1, 2, :lot(1), :stock)
    book.move_bags(1, 1, :stock, :lot(1))
  }

  now = situation_of(book, 1) else panic("there's a shipment")
  for swap in suggested(book) {
    effect = effect_of(now, swap) else panic("the swap is from this stock")
    var swapped = copy book
    make_swaps(edit swapped, 1, [swap])
    after = cargo_of(swapped, 1)
    expect effect.lost == now.claims.filter(said => not said.survives(after, shipment.ships_on))
    for term in terms_of(shipment.contract) {
      was_met = term.verdict(shipment, now.cargo) == :met
      expect (term.verdict(shipment, after) == :met) == (was_met or effect.mended.has(term))
    }
  }
}

test "every suggestion brings in better cocoa, and puts no average further over its limit" (
  aboard: FewRecipes,
  stock: FewRecipes,
  demands: Demands,
) {
  shipment = Demands { ..demands, averages: true }.shipment(40)
  book = loaded(shipment, aboard.map(it => uneven(it)), (stock + aboard).map(it => uneven(it)))
  now = situation_of(book, 1) else panic("there's a shipment")
  for spoiler in spoilers(shipment, now.cargo) {
    for swap in swaps_for(now, spoiler) {
      offered = now.stock.first_where(it => it.id == swap.incoming) else panic("it's from stock")
      expect spoiler.must_go()
        or spoiler.faults.any(
          fault => fault is :above(limit, _)
            and shown([offered], limit) < shown([spoiler.parcel], limit)
        )
      var swapped = copy book
      swap.carry_out(edit swapped)
      after = cargo_of(swapped, 1)
      for limit, most in shipment.contract.limits {
        if combined(now.cargo, limit) is some(before) {
          expect shown(after, limit) <= max(before.units, most.units * 10)
        }
      }
    }
  }
}

// Its bags weigh from 50 to 77 kg, so that a trade of bag for bag changes the cargo's weight.
fn uneven(recipe: Recipe) -> Delivery {
  made = recipe.delivery()
  Delivery { ..made, weight: Tenths.units(made.bags * (500 + recipe.heaviness * 30) + recipe.size) }
}

fn shown(parcels: [Parcel], limit: Limit) -> Int {
  combined(parcels, limit)?.units else panic("the readings are there")
}
