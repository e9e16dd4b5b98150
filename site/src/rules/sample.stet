// An invented book for a first visit. Its dates follow today's, so it always tells the same story.
import time { Date }
import ./book { Book }
import ./contract { Contract, Limit, Shipment, usual_limits }
import ./delivery { BagCount, Certificate, Delivery, Figure, Kilograms, Measure, Readings, Scheme }

// `readings` is in the order of `Measure.all`, and a certificate ends in `days_left`.
type Row {
  society: Text,
  district: Text,
  bags: BagCount,
  weight: Kilograms,
  readings: List<Figure?>,
  schemes: List<Scheme>,
  days_left: Int,
}

fn row(
  society: Str,
  district: Str,
  bags: BagCount,
  weight: Kilograms,
  readings: [Figure?],
  schemes: [Scheme] = [],
  days_left: Int = 210,
) -> Row {
  Row { society, district, bags, weight, readings, schemes, days_left }
}

const both: List<Scheme> = [:fairtrade, :rainforest]

const rows: List<Row> = [
  row("Nkabom", "Sefwi Wiawso", 80, 5012.0, [7.1, 94.0, 1.0, 1.3, 0.7], both),
  row("Adom", "Juaboso", 72, 4491.5, [7.3, 97.0, 1.7, 2.0, 1.0], both),
  row("Boafo Ye Na", "Bodi", 48, 3004.0, [7.0, 96.0, 1.3, 1.0, 0.3], [:fairtrade], 9),
  row("Asomdwee", "Juaboso", 96, 6010.5, [7.2, 98.0, 2.0, 1.7, 1.3], both),
  row("Nhyira", "Sefwi Wiawso", 40, 2536.0, [8.6, 95.0, 3.7, 2.3, 1.0], both),
  row("Odo Na Eye", "Bodi", 64, 3995.0, [none, 99.0, 1.0, 2.7, 0.7], both),
  row("Yayra", "Suhum", 90, 5631.0, [6.9, 91.0, 0.7, 1.0, 0.3], [:fairtrade, :organic]),
  row("Gye Nyame", "Suhum", 70, 4368.5, [7.2, 93.0, 1.3, 0.7, 0.7], [:organic]),
  row("Mmoa", "Tepa", 88, 5497.0, [7.3, 101.0, 2.3, 2.7, 1.7], [:rainforest]),
  row("Nkosuo", "Offinso", 72, 4540.0, [8.0, 103.0, 2.7, 5.3, 2.0], [:rainforest]),
  row("Biakoye", "Goaso", 80, 5008.5, [7.5, 99.0, 1.7, 2.0, 1.3]),
  row("Aseda", "Assin Fosu", 56, 3502.0, [7.2, 98.0, 1.3, 2.3, 1.0], [:rainforest]),
  row("Anidaso", "Twifo Praso", 44, 2747.5, [7.4, 102.0, 2.0, 1.7, 1.3], [:rainforest]),
  row("Ahoto", "Juaboso", 60, 3754.0, [7.0, 95.0, 1.0, 1.7, 0.7], both),
  row("Emmanuel", "Sefwi Wiawso", 45, 2809.5, [7.3, 97.0, 1.3, 1.3, 1.0], both),
  row("Nokware", "Bodi", 70, 4381.0, [7.1, 96.0, 1.7, 2.0, 0.3], both),
  row("Adwuma Pa", "Tepa", 64, 3992.0, [6.7, 100.0, 1.3, 2.3, 1.0]),
  row("Obra Pa", "Kade", 52, 3256.5, [7.4, 104.0, 2.3, 4.7, 2.0]),
  row("Nyame Tease", "Dunkwa", 38, 2377.0, [7.6, none, none, none, none], [:rainforest]),
]

pub fn sample_book(today: Date) -> Book {
  claim result.is_sample

  build(today) catch _ { panic("the sample breaks a rule of the book") }
}

fn build(today: Date) -> Book {
  var book = Book()
  for index, given in rows { _ = book.receive(given.delivery(index, today)) }
  for shipment in shipments(today) { _ = book.add_shipment(shipment) }
  load(edit book, 1, [1, 2, 3])
  load(edit book, 1, [4, 5, 6])
  load(edit book, 2, [7, 8])
  load(edit book, 3, [9, 10, 11])
  load(edit book, none, [12, 13])
  book.mark_as_sample()
  book
}

fn load(edit book: Book, shipment: Int?, deliveries: [Int]) {
  lot = book.add_lot(shipment)
  for id in deliveries { book.move_bags(id, rows[id - 1].bags, :stock, :lot(lot)) }
}

fn Row.delivery(self, index: Int, today: Date) -> Delivery {
  var readings = Map<Measure, Figure>()
  for at, measure in Measure.all {
    if @readings[at] is some(figure) { readings[measure] = figure }
  }

  certificates = @schemes.map(scheme => Certificate {
    scheme,
    number: "GH-{3100 + Int(scheme) * 2000 + index * 37}",
    valid_from: shift(today, @days_left - 364),
    valid_until: shift(today, @days_left),
  })

  Delivery {
    waybill: "WB-{48210 + index * 13}",
    society: @society,
    district: @district,
    received: shift(today, index - rows.size),
    bags: @bags,
    weight: @weight,
    readings: Readings(readings),
    certificates,
  }
}

fn shipments(today: Date) -> List<Shipment> {
  lenient: List<(Limit, Figure)> = [
    (:moisture, 7.5), (:bean_count, 105.0), (:mouldy, 4.0), (:slaty, 8.0),
  ]
  [
    Shipment {
      buyer: "Amstel Cacao",
      reference: "AC-2207",
      destination: "Amsterdam",
      ships_on: shift(today, 12),
      contract: Contract {
        bags: 400,
        limits: usual_limits(),
        districts: ["Bodi", "Juaboso", "Sefwi Wiawso"],
        schemes: [:fairtrade],
      },
    },
    Shipment {
      buyer: "Kitano Chocolate",
      reference: "KC-118",
      destination: "Kobe",
      ships_on: shift(today, 19),
      contract: Contract {
        bags: 160,
        limits: usual_limits(),
        districts: ["Suhum"],
        schemes: [:organic],
      },
    },
    Shipment {
      buyer: "Elbe Grinders",
      reference: "EG-5540",
      destination: "Hamburg",
      ships_on: shift(today, 26),
      contract: Contract { bags: 240, limits: Map.of(lenient, pair => pair) },
    },
  ]
}

fn shift(day: Date, days: Int) -> Date {
  day.plus_days(days) else panic("the clock is outside the calendar")
}
