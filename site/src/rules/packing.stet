// The packing list, which traces each numbered bag back to its waybill.
import csv
import fields
import time { Date }
import ./book { Book, where_is }
import ./claims { Claim, is_true_of_every_bag, qualifies, surviving }
import ./delivery { Figure, Scheme, Tenths }
import ./holding { times_listed }
import ./parcel { Parcel, cargo_of, is_aboard, is_in_book, is_in_shipment, times_found }
import ./words

// `certificates` has only those that are valid on the shipping date.
pub data PackingRow {
  lot: Text,
  delivery: Text,
  waybill: Text,
  society: Text,
  district: Text,
  bag_numbers: Text,
  bags: Int,
  net_kg: Tenths,
  moisture: Figure?,
  certificates: Text,
}

pub PackingRow is fields.Fields
pub PackingRow is csv.Csv

spec fn is_row_for(row: PackingRow, part: Parcel) -> Bool {
  row.lot == words.place(part.place)
    and row.waybill == part.delivery.waybill
    and row.society == part.delivery.society
    and row.district == part.delivery.district
    and row.bag_numbers == words.bag_numbers(part.ranges)
    and row.bags == part.bags
    and row.net_kg.units == part.weight
    and row.moisture == part.delivery.readings.get(:moisture)
}

pub fn packing_rows(cargo: [Parcel], ships_on: Date) -> List<PackingRow> {
  claim result.size == cargo.size and every at, part in cargo { is_row_for(result[at], part) }

  cargo.map(part => packing_row(part, ships_on))
}

pub fn packing_row(part: Parcel, ships_on: Date) -> PackingRow {
  claim is_row_for(result, part)

  given = part.delivery
  valid = Scheme.all.filter_map(scheme => given.certificate_on(scheme, ships_on))
  PackingRow {
    lot: words.place(part.place),
    delivery: words.delivery_code(part.id),
    waybill: given.waybill,
    society: given.society,
    district: given.district,
    bag_numbers: words.bag_numbers(part.ranges),
    bags: part.bags,
    net_kg: Tenths.units(part.weight),
    moisture: given.readings.get(:moisture),
    certificates: valid
      .map(held => "{held.scheme.initials} {held.number} to {words.date(held.valid_until)}")
      .join("\n"),
  }
}

// How often this numbered bag of a delivery comes up in a cargo.
pub spec fn times_packed(cargo: [Parcel], id: Int, number: Int) -> Int {
  cargo.sum(part => if part.id == id { times_listed(part.ranges, number) } else { 0 })
}

// A bag that's in the shipment is listed once, and any other isn't listed at all.
pub proof fn each_bag_is_in_one_row(book: Book, shipment: Int, id: Int, number: Int) {
  spec is_shipped =
    where_is(book, id, number) is some(place) and is_in_shipment(book, place, shipment)
  claim if cargo_of(book, shipment) returns cargo {
    times_packed(cargo, id, number) == if is_shipped { 1 } else { 0 }
  }

  if cargo_of(book, shipment) returns cargo {
    only_its_own_parcel_has_a_bag(book, cargo, id, number)
  }
}

proof fn only_its_own_parcel_has_a_bag(book: Book, cargo: [Parcel], id: Int, number: Int) {
  require every part in cargo { is_in_book(book, part) }
  claim times_packed(cargo, id, number)
    == if where_is(book, id, number) is some(place) { times_found(cargo, id, place) } else { 0 }

  if cargo.size > 0 {
    only_its_own_parcel_has_a_bag(book, cargo[..cargo.size - 1], id, number)
  }
}

// A buyer is told only the best grade that holds.
pub fn printed_claims(cargo: [Parcel], ships_on: Date) -> List<Claim> {
  claim every said: Claim {
    result.has(said)
      == (is_true_of_every_bag(said, cargo, ships_on)
        and not (said == :grade(:two) and is_true_of_every_bag(:grade(:one), cargo, ships_on)))
  }

  held = surviving(cargo, ships_on)
  held.filter(said => said != :grade(:two) or not held.has(:grade(:one)))
}

// Whichever bag the buyer opens, all that the list says of every bag is true of that one.
pub proof fn no_bag_belies_a_printed_claim(book: Book, shipment: Int, ships_on: Date) {
  claim if cargo_of(book, shipment) returns cargo {
    if printed_claims(cargo, ships_on) returns printed {
      every _, held in book.holdings {
        if is_aboard(book, held, shipment) {
          every said in printed { qualifies(held.delivery, said, ships_on) }
        }
      }
    }
  }
}
