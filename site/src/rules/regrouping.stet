// The moves that a clerk makes, and what a drop on each kind of line in the outline means.
import ./book { Book, Lot, bags_of, has_same_bags, is_same_lot, is_untouched }
import ./claims { Claim, lost_by_adding }
import ./holding { Place }
import ./outline { Line, Node }
import ./parcel { Parcel, total_bags }
import ./sailing_specs { keeps_what_has_sailed }
import ./words

// A new lot is made in the given shipment, or in none.
pub type Destination = place(Place) | new_lot(Int?)

pub type Regrouping =
  | bags(delivery: Int, count: Int, from: Place, to: Destination)
  | lot(lot: Int, shipment: Int?)
  | break_up(lot: Int)

spec fn involves(step: Regrouping, lot: Int) -> Bool {
  match step {
    :bags(_, _, from, to) => from == :lot(lot) or to == :place(:lot(lot))
    :lot(named, _) | :break_up(named) => named == lot
  }
}

spec fn is_destination(before: Book, after: Book, to: Destination, place: Place) -> Bool {
  match to {
    :place(wanted) => place == wanted
    :new_lot(shipment) => place is :lot(lot)
      and not before.lots.has(lot)
      and after.lots.get(lot) == Lot { shipment }
  }
}

// Returns the line where the bags are afterward.
pub fn apply(edit book: Book, step: Regrouping) -> Node {
  claim has_same_bags(old book, book)
  claim identical(book.issues, (old book).issues) and keeps_what_has_sailed(old book, book)
  claim identical(book.shipments, (old book).shipments)
  claim every lot, _ in (old book).lots { involves(step, lot) or is_same_lot(old book, book, lot) }
  claim if step is :bags(id, _, _, _) {
    (every lot, was in (old book).lots { book.lots.get(lot) == was })
      and every other: Int { other == id or is_untouched(old book, book, other) }
  }

  claim if succeeds {
    match step {
      :bags(id, count, from, to) => result is :parcel(_, target)
        and is_destination(old book, book, to, target)
        and bags_of(book, id, from) == bags_of(old book, id, from) - count
        and bags_of(book, id, target) == bags_of(old book, id, target) + count
      :lot(lot, shipment) => book.lots.get(lot)
          == Lot { shipment, stowage: (old book).stowage_of(lot) }
        and identical(book.holdings, (old book).holdings)
      :break_up(lot) => not book.lots.has(lot)
    }
  }

  match step {
    :bags(id, count, from, to) => {
      target = match to {
        :place(place) => place
        :new_lot(shipment) => Place.lot(book.add_lot(shipment))
      }

      book.move_bags(id, count, from, target)
      :parcel(id, target)
    }
    :lot(lot, shipment) => {
      book.move_lot(lot, shipment)
      :lot(lot)
    }
    :break_up(lot) => {
      book.break_up_lot(lot)
      :stock
    }
  }
}

spec fn bags_listed(parcels: [Parcel], id: Int) -> Int {
  parcels.sum(part => if part.id == id { Int(part.bags) } else { 0 })
}

// The lot holds just these parcels' bags, and the stock has lost just those.
spec fn is_made_from(before: Book, after: Book, lot: Int, parcels: [Parcel]) -> Bool {
  every id: Int {
    bags_of(after, id, :lot(lot)) == bags_listed(parcels, id)
      and bags_of(after, id, :stock) == bags_of(before, id, :stock) - bags_listed(parcels, id)
  }
}

// Makes a new lot of these parcels from stock, which a filling has picked or the clerk has ticked.
pub fn make_lot(edit book: Book, shipment: Int?, parcels: [Parcel]) -> Int {
  claim has_same_bags(old book, book)
  claim identical(book.issues, (old book).issues) and keeps_what_has_sailed(old book, book)
  claim if succeeds {
    not (old book).lots.has(result)
      and book.lots.get(result) == Lot { shipment }
      and is_made_from(old book, book, result, parcels)
  }

  // No lot that was there already changes, and nor does a delivery that isn't listed.
  claim every other, _ in (old book).lots { is_same_lot(old book, book, other) }
  claim every id: Int {
    parcels.any(part => part.id == id) or is_untouched(old book, book, id)
  }

  claim identical(book.shipments, (old book).shipments)

  lot = book.add_lot(shipment)
  for part in parcels {
    invariant has_same_bags(old book, book)

    book.move_bags(part.id, part.bags, :stock, :lot(lot))
  }

  lot
}

// Returns none for a drop that would change nothing, or that has no meaning.
pub fn drop_into(moved: Line, target: Line) -> Regrouping? {
  // Lots don't nest, so one that's dropped in another goes beside it.
  parent = if moved.node is :lot(_) and target.node is :lot(_) {
    try target.parent
  } else {
    target.node
  }

  if moved.parent == parent { return none }
  match (moved.node, parent) {
    (:parcel(id, from), _) => :bags(id, total_bags(moved.parcels), from, try destination_at(parent))
    (:lot(lot), :shipment(id)) => :lot(lot, id)
    (:lot(lot), :waiting) => :lot(lot, none)
    (:lot(lot), :stock) => :break_up(lot)
    else => none
  }
}

pub fn destination_at(node: Node) -> Destination? {
  match node {
    :shipment(id) => :new_lot(id)
    :waiting => :new_lot(none)
    :lot(id) => :place(:lot(id))
    :stock => :place(:stock)
    :parcel(_, _) => none
  }
}

// The claims that a move would cost, and the title of the group that would lose them.
pub data Loss { title: Text, claims: List<Claim> }

pub fn loss_from_move(lines: Map<Text, Line>, part: Parcel, target: Node) -> Loss {
  var group = lines.get(target.id()) else panic("the target is in the outline")

  // A lot with bags has all its shipment's claims. An empty one has none, so its shipment answers.
  if group.parcels.is_empty() and group.parent is some(:shipment(id)) {
    group = lines.get(Node.shipment(id).id()) else panic("so is its shipment")
  }

  Loss { title: group.title, claims: lost_by_adding(group.parcels, [part], group.day) }
}

pub fn Regrouping.report(self) -> Text {
  match self {
    :bags(id, count, _, to) => {
      target = if to is :place(place) { words.place(place) } else { "a new lot" }
      "Moved {words.bags(count)} of {words.delivery_code(id)} to {target}."
    }
    :lot(lot, some(shipment)) => "Moved Lot {lot} to S-{shipment}."
    :lot(lot, none) => "Took Lot {lot} out of its shipment."
    :break_up(lot) => "Broke up Lot {lot}. Its bags are back in stock."
  }
}
