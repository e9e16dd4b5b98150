// The packing list, which traces each numbered bag back to its waybill.
import csv
import fields
import time { Date }
import ./book { Book }
import ./claims { Claim, is_true_of_every_bag, qualifies, surviving }
import ./delivery { Figure, Scheme, Tenths }
import ./parcel { Parcel, cargo_of, is_aboard }
import ./words

// `certificates` has only those that are valid on the shipping date.
pub data PackingRow {
  lot: Text,
  delivery: Text,
  waybill: Text,
  society: Text,
  district: Text,
  bag_numbers: Text,
  bags: Int,
  net_kg: Tenths,
  moisture: Figure?,
  certificates: Text,
}

pub PackingRow is fields.Fields
PackingRow is csv.Csv

pub fn packing_rows(cargo: [Parcel], ships_on: Date) -> List<PackingRow> {
  cargo.map(part => {
    given = part.delivery
    valid = Scheme.all.filter_map(scheme => given.certificate_on(scheme, ships_on))
    PackingRow {
      lot: words.place(part.place),
      delivery: words.delivery_code(part.id),
      waybill: given.waybill,
      society: given.society,
      district: given.district,
      bag_numbers: words.bag_numbers(part.ranges),
      bags: part.bags,
      net_kg: Tenths.units(part.weight),
      moisture: given.readings.get(:moisture),
      certificates: valid
        .map(held => "{held.scheme.initials} {held.number} to {words.date(held.valid_until)}")
        .join("\n"),
    }
  })
}

// A buyer is told only the best grade that holds.
pub fn printed_claims(cargo: [Parcel], ships_on: Date) -> List<Claim> {
  claim every said: Claim {
    result.has(said)
      == (is_true_of_every_bag(said, cargo, ships_on)
        and not (said == :grade(:two) and is_true_of_every_bag(:grade(:one), cargo, ships_on)))
  }

  held = surviving(cargo, ships_on)
  held.filter(said => said != :grade(:two) or not held.has(:grade(:one)))
}

// Whichever bag the buyer opens, all that the list says of every bag is true of that one.
pub proof fn no_bag_belies_a_printed_claim(book: Book, shipment: Int, ships_on: Date) {
  claim if cargo_of(book, shipment) returns cargo {
    if printed_claims(cargo, ships_on) returns printed {
      every _, held in book.holdings {
        if is_aboard(book, held, shipment) {
          every said in printed { qualifies(held.delivery, said, ships_on) }
        }
      }
    }
  }
}

pub fn packing_csv(rows: [PackingRow]) -> Text {
  var sheet = csv.Writer.for_people(',')
  sheet.write_header<PackingRow>()
  for row in rows {
    sheet.write_record(row) catch _ { panic("each field has a column") }
  }

  "\u{feff}{sheet.take_text()}"  // Excel needs this mark to read UTF-8.
}
