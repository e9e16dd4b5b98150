import ./claims { surviving }
import ./fixtures { Recipe, Spot, day, four_lots, place_of }
import ./outline { lines_of }
import ./parcel { parts_of }

type Layout = List<(Recipe, Spot)> where 1 <= it.size <= 5

test "a move's warning has just the claims that some lot or shipment then loses" (layout: Layout) {
  var book = four_lots(layout.map(it => it.0.delivery()))
  for at, (recipe, spot) in layout {
    if spot > 0 {
      book.move_bags(at + 1, recipe.delivery().bags, :stock, place_of(spot))
    }
  }

  (part, today) = (parts_of(book, 1)[0], day("2026-12-01"))
  before = lines_of(book, today)
  groups = before.values().filter(line => line.node is (:lot(_) | :shipment(_)))
  for target in groups {
    to = destination_at(target.node) else panic("bags can go in any group")
    if to == :place(part.place) { continue }
    var moved = copy book
    _ = apply(edit moved, :bags(1, 1, part.place, to))
    var lost = Set<Claim>()
    for _, after in lines_of(moved, today) {
      was = groups.first_where(it => it.node == after.node) else continue
      for said in surviving(was.parcels, was.day) {
        if not said.lost_by(after.parcels, after.day).is_empty() { lost.add(said) }
      }
    }

    expect Set.of(loss_from_move(before, part, target.node).claims) == lost
  }
}
