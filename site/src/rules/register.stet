// The deliveries as flat rows, one for each place that has some of a delivery's bags.
import fields
import time { Date }
import ./book { Book }
import ./delivery { Figure, Tenths }
import ./outline { Line, Node }
import ./parcel { Parcel, parts_of }
import ./words

// `line` is the id of the row's line in the outline.
pub data RegisterRow {
  line: Text,
  delivery: Text,
  waybill: Text,
  district: Text,
  place: Text,
  received: Date,
  bags: Int,
  weight: Tenths,
  moisture: Figure?,
  bean_count: Figure?,
  mouldy: Figure?,
  slaty: Figure?,
  other_defects: Figure?,
}

pub RegisterRow is fields.Fields

pub fn register_of(book: Book) -> List<RegisterRow> {
  book.holdings.keys().flat_map(id => parts_of(book, id)).map(part => row_of(book, part))
}

pub fn parcels_in(lines: Map<Text, Line>, rows: [RegisterRow]) -> List<Parcel> {
  var parcels = List<Parcel>()
  for row in rows {
    if lines.get(row.line) is some(line) { parcels.extend(line.parcels) }
  }

  parcels
}

fn row_of(book: Book, part: Parcel) -> RegisterRow {
  given = part.delivery
  RegisterRow {
    line: Node.parcel(part.id, part.place).id(),
    delivery: words.delivery_name(part),
    waybill: given.waybill,
    district: given.district,
    place: words.whereabouts(book, part.place),
    received: given.received,
    bags: part.bags,
    weight: Tenths.units(part.weight),
    moisture: given.readings.get(:moisture),
    bean_count: given.readings.get(:bean_count),
    mouldy: given.readings.get(:mouldy),
    slaty: given.readings.get(:slaty),
    other_defects: given.readings.get(:other_defects),
  }
}
