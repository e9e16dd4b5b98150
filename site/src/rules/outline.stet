// The book as the lines of an outline: shipments, their lots, and the parcels in those.
import time { Date }
import ./book { Book }
import ./holding { Place }
import ./parcel { Parcel, cargo_of, is_cargo_of, parcels_at, total_bags }
import ./review { Spoiler, Status, meets_contract, spoilers, status_of }
import ./words

// `waiting` holds the lots that are in no shipment.
pub type Node = shipment(Int) | waiting | lot(Int) | stock | parcel(Int, Place)

pub fn Node.id(self) -> Text {
  match self {
    :shipment(id) => "shipment-{id}"
    :waiting => "waiting"
    :lot(id) => "lot-{id}"
    :stock => "stock"
    :parcel(id, place) => "{node_at(place).id()}-delivery-{id}"
  }
}

pub fn node_at(place: Place) -> Node {
  match place {
    :stock => :stock
    :lot(id) => :lot(id)
  }
}

// Certificates are judged on `day`, which is the shipping date, or today outside a shipment.
// `blamed` has those of the parcels that spoil their shipment's contract. A line that has sailed
// isn't drawn in the outline, but Deliveries still lists its parcels.
pub data Line {
  node: Node,
  parent: Node? = none,
  title: Text,
  parcels: List<Parcel>,
  day: Date,
  blamed: List<Spoiler> = [],
  status: Status? = none,
  sailed_in: Int? = none,
}

// A shipment's line has the shipment's own cargo, and judges it by its contract on its shipping
// date.
spec fn is_faithful(book: Book, line: Line) -> Bool {
  :shipment(id) = line.node else return line.status is none
  shipment = book.shipments.get(id) else return false
  is_cargo_of(book, id, line.parcels)
    and line.day == shipment.ships_on
    and (line.sailed_in is not none) == book.has_sailed(id)
    and (line.status == some(:ready)) == meets_contract(shipment, line.parcels)
}

// The lines in reading order, by their nodes' ids.
pub fn lines_of(book: Book, today: Date) -> Map<Text, Line> {
  claim every _, line in result { is_faithful(book, line) }

  var lines = List<Line>()
  for id, shipment in book.shipments {
    invariant every line in lines { is_faithful(book, line) }

    cargo = cargo_of(book, id)
    top = Line {
      node: :shipment(id),
      title: words.shipment_name(id, shipment),
      parcels: cargo,
      day: shipment.ships_on,
      blamed: spoilers(shipment, cargo),
      status: status_of(shipment, cargo),
      sailed_in: if book.has_sailed(id) { id } else { none },
    }

    lines.append(top.with_lots(book.lots_in(id)))
  }

  idle = book.lots_in(none)
  waiting = Line {
    node: :waiting,
    title: "Lots without a shipment",
    parcels: idle.flat_map(lot => parcels_at(book, :lot(lot))),
    day: today,
  }

  stock = Line {
    node: :stock,
    title: words.place(:stock),
    parcels: parcels_at(book, :stock),
    day: today,
  }

  lines.append(waiting.with_lots(idle))
  lines.append(stock.with_parcels())
  Map.of(lines, line => (line.node.id(), line))
}

// A lot or a parcel has no status of its own, and is judged on the same day as the line above it.
spec fn is_at_or_under(top: Line, line: Line) -> Bool {
  identical(line, top)
    or (line.node is (:lot(_) | :parcel(_, _)) and line.status is none and line.day == top.day)
}

fn Line.with_lots(self, lots: [Int]) -> List<Line> {
  claim every line in result { is_at_or_under(self, line) }

  var lines: List<Line> = [self]
  for id in lots {
    parcels = @parcels.filter(part => part.place == :lot(id))
    lines.append(@child(:lot(id), words.place(:lot(id)), parcels).with_parcels())
  }

  lines
}

fn Line.with_parcels(self) -> List<Line> {
  claim every line in result { is_at_or_under(self, line) }

  var lines: List<Line> = [self]
  for part in @parcels {
    lines.push(@child(:parcel(part.id, part.place), words.delivery_name(part), [part]))
  }

  lines
}

fn Line.child(self, node: Node, title: Str, parcels: [Parcel]) -> Line {
  blamed = @blamed.filter(spoiler => parcels.has(spoiler.parcel))
  Line { node, parent: @node, title, parcels, day: @day, blamed, sailed_in: @sailed_in }
}

// The lines that the outline draws, which are the only places that bags can be moved to.
pub fn unsailed(lines: Map<Text, Line>) -> List<Line> {
  var drawn = List<Line>()
  for _, line in lines {
    if line.sailed_in is none { drawn.push(line) }
  }

  drawn
}

// The line for this node. If that has gone, it's the same delivery elsewhere, or else the first.
// Sailed bags can still be selected, so that their delivery can be corrected.
pub fn nearest_line(lines: Map<Text, Line>, node: Node?) -> Line {
  if node is some(wanted)
      and lines.get(wanted.id()) is some(line)
      and (line.sailed_in is none or wanted is :parcel(_, _)) {
    return line
  }

  listed = unsailed(lines)
  some(:parcel(id, _)) = node else return listed[0]
  listed.first_where(line => line.node is :parcel(other, _) and other == id) else listed[0]
}

// Where all the bags are. The total is from the waybills, so a reader can check the parts by it.
pub fn tally(book: Book, lines: Map<Text, Line>) -> Text {
  var sailed = 0, shipped = 0, waiting = 0, stock = 0
  for _, line in lines {
    match line.node {
      :shipment(_) if line.sailed_in is not none => sailed += total_bags(line.parcels)
      :shipment(_) => shipped += total_bags(line.parcels)
      :waiting => waiting += total_bags(line.parcels)
      :stock => stock += total_bags(line.parcels)
      :lot(_) | :parcel(_, _) => {}
    }
  }

  received = book.holdings.values().sum(held => Int(held.delivery.bags))
  gone: Text = if sailed > 0 { "{sailed.with_commas()} sailed, " } else { "" }
  "{words.bags(received)}: {gone}{shipped.with_commas()} in shipments, "
    + "{waiting.with_commas()} waiting, {stock.with_commas()} in stock"
}
