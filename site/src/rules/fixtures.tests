// Values that the rules' tests share.
import time { Date }
import ./audit { read_backup }
import ./book { Book }
import ./contract { Contract, Limit, Shipment }
import ./delivery {
  BagCount, Certificate, Delivery, Figure, Kilograms, Measure, Readings, Scheme, Tenths,
}
import ./holding { Place }
import ./issue { Cancellation, Voyage }
import ./stowage { Stowage }
import ./words

pub fn day(text: Str) -> Date { Date.parse(text) else panic("that isn't a date") }

// Dry, Grade I cocoa in bags of 62.5 kg, with no certificate.
pub fn sound(bags: BagCount, waybill: Str = "WB-1") -> Delivery {
  var readings = Map<Measure, Figure>()
  for measure in Measure.all { readings[measure] = 1.0 }
  readings[:moisture] = 7.0
  readings[:bean_count] = 95.0
  Delivery {
    waybill,
    society: "Nkabom",
    district: "Tepa",
    received: day("2027-01-04"),
    bags,
    weight: Tenths.units(bags * 625),
    readings: Readings(readings),
    certificates: [],
  }
}

pub fn reading(take given: Delivery, measure: Measure, figure: Figure?) -> Delivery {
  var figures = copy given.readings.taken
  if figure is some(taken) { figures[measure] = taken } else { _ = figures.swap_remove(measure) }
  given.readings = Readings(figures)
  given
}

pub fn certified(
  take given: Delivery,
  scheme: Scheme,
  from: Str = "2027-01-01",
  until: Str = "2027-12-31",
) -> Delivery {
  given.certificates.push(Certificate {
    scheme,
    number: "C-{from}",
    valid_from: day(from),
    valid_until: day(until),
  })

  given
}

// A shipment on 1 February 2027 whose contract sets only the count.
pub fn order(bags: BagCount) -> Shipment {
  Shipment {
    buyer: "Amstel",
    reference: "C-1",
    destination: "Amsterdam",
    ships_on: day("2027-02-01"),
    contract: Contract { bags },
  }
}

pub fn from_district(given: Delivery, district: Str) -> Delivery { Delivery { ..given, district } }

// Shipment 1 has `aboard` in lot 1. The deliveries are numbered in order, with the stock last.
pub fn loaded(shipment: Shipment, aboard: [Delivery], stock: [Delivery] = []) -> Book {
  var book = Book()
  lot = book.add_lot(book.add_shipment(shipment))
  for index, given in aboard + stock {
    id = book.receive(Delivery { ..given, waybill: "WB-{index + 1}" })
    if index < aboard.size { book.move_bags(id, given.bags, :stock, :lot(lot)) }
  }

  book
}

pub fn limited(take shipment: Shipment, limit: Limit, most: Figure) -> Shipment {
  shipment.contract.limits[limit] = most
  shipment
}

// On 8 January 2027, S-1 is ready to sail with all of D-01 and bags 1–100 of D-02 in Lot 1.
pub fn at_the_quay() -> Book {
  var shipment = limited(order(200), :moisture, 7.5)
  shipment.ships_on = day("2027-01-04")
  shipment.contract.schemes = [:fairtrade]
  deliveries = [sound(100), reading(sound(150), :moisture, 7.4)].map(given => Delivery {
    ..certified(given, :fairtrade, from: "2026-01-01", until: "2027-01-05"),
    received: day("2026-12-01"),
  })

  var book = loaded(shipment, [], deliveries)
  for id in [1, 2] { book.move_bags(id, 100, :stock, :lot(1)) }
  book
}

pub fn sail_on(edit book: Book, left: Str, id: Int = 1) -> Int {
  book.sail(id, Voyage { vessel: "Volta Star", bill: "BL-77" }, day(left), day("2027-01-08"))
}

// The same book, after S-1 has left on 5 January.
pub fn at_sea() -> Book {
  var book = at_the_quay()
  _ = sail_on(edit book, "2027-01-05")
  book
}

// S-1 orders 300 bags for 8 January 2027. Lot 1 has D-01 and bags 1–100 of D-02, and Lot 2 has the
// other 50 and D-03. S-2 has no lots.
pub fn two_lots() -> Book {
  shipment = Shipment { ..order(300), ships_on: day("2027-01-08") }
  loads: List<(BagCount, Kilograms)> = [(100, 6250.0), (150, 9380.0), (50, 3120.0)]
  var book = loaded(shipment, [], loads.map(((bags, weight)) => Delivery {
    ..sound(bags),
    weight,
    received: day("2026-12-01"),
  }))

  _ = book.add_lot(1)
  _ = book.add_shipment(order(50))
  for (id, bags, lot) in [(1, 100, 1), (2, 100, 1), (2, 50, 2), (3, 50, 2)] {
    book.move_bags(id, bags, :stock, :lot(lot))
  }

  book
}

pub const sealed = Stowage { container: "MSKU1234565", seal: "004821" }
pub const unsealed = Stowage { container: "TGHU7654320" }

// The same book, once both lots are in containers.
pub fn in_containers() -> Book {
  var book = two_lots()
  book.stow(1, sealed)
  book.stow(2, unsealed)
  book
}

// S-1 to S-100 have sailed with ten deliveries each. S-101 is ready to, and D-1011 is in stock.
pub fn busy_season() -> Book {
  var book = Book()
  given = certified(certified(sound(80), :fairtrade), :organic)
  for count in 1..=101 {
    id = book.add_shipment(Shipment {
      ..limited(order(800), :moisture, 7.5),
      reference: "C-{count}",
    })

    lot = book.add_lot(id)
    for _ in 0..10 {
      added = book.receive(Delivery { ..given, waybill: "WB-{book.holdings.size + 1}" })
      book.move_bags(added, 80, :stock, :lot(lot))
    }

    if count <= 100 { _ = sail_on(edit book, "2027-01-05", id: id) }
  }

  _ = book.receive(Delivery { ..given, waybill: "WB-1011" })
  book
}

// 80 bags of Fairtrade cocoa that came in on 3 January 2027.
pub fn truckload() -> Delivery {
  Delivery { ..certified(sound(80), :fairtrade), received: day("2027-01-03") }
}

// Each shipment has one lot of this many truckloads, and meets its contract.
pub fn shipments_of(truckloads: [Int]) -> Book {
  var book = Book()
  for count in truckloads {
    lot = book.add_lot(book.add_shipment(order(count * 80)))
    for _ in 0..count {
      id = book.receive(Delivery { ..truckload(), waybill: "WB-{book.holdings.size + 1}" })
      book.move_bags(id, 80, :stock, :lot(lot))
    }
  }

  book
}

// S-1 is 80 bags short and too damp, S-2 can sail, and S-3 has sailed. D-04 is in stock.
pub fn working_book() -> Book {
  var book = shipments_of([1, 1, 1])
  book.amend_shipment(1, limited(order(160), :moisture, 7.5))
  book.correct(1, reading(truckload(), :moisture, 8.0))
  _ = book.receive(Delivery { ..truckload(), waybill: "WB-4" })
  _ = sail_on(edit book, "2027-01-05", id: 3)
  book
}

// S-1 is over both of its averages, with `each_kind` damp deliveries and then as many of small
// beans. The stock can replace only the second kind without putting the bean count further over.
pub fn over_both_averages(each_kind: Size, stock: Size) -> Book {
  damp = reading(reading(sound(80), :moisture, 7.8), :bean_count, 99.0)
  small = reading(reading(sound(60), :moisture, 7.4), :bean_count, 106.0)
  loaded(
    limited(limited(order(each_kind * 140), :moisture, 7.5), :bean_count, 100.0),
    List.filled(each_kind, damp) + List.filled(each_kind, small),
    List.filled(stock, reading(sound(80), :bean_count, 103.0)),
  )
}

// Cancels the sailing that was issued last.
pub fn call_back(edit book: Book) {
  last = copy book.issues[book.issues.size - 1]
  book.cancel_sailing(last, Cancellation { day: day("2027-01-08"), reason: "Wrong readings" })
}

pub fn delivery_in(book: Book, id: Int) -> Delivery {
  book.holdings.get(id)?.delivery else panic("there's no such delivery")
}

// What a clerk is told of this backup, which is nothing if it's restored.
pub fn complaint_about(backup: Str) -> Text {
  _ = read_backup(backup) catch reason {
    return if reason is :flawed(found) { words.flaw(found) } else { "unreadable" }
  }

  ""
}

// A place for generated tests. It's the stock if it's 0, and otherwise the lot with that number.
pub type Spot = Int where 0 <= it <= 4

pub fn place_of(spot: Spot) -> Place {
  if spot == 0 { :stock } else { :lot(spot) }
}

// Lots 1 and 2 are in shipment 1, lot 3 is in shipment 2, and lot 4 is waiting. All are empty.
pub fn four_lots(stock: [Delivery]) -> Book {
  var book = loaded(order(1), [], stock)
  shipments: List<Int?> = [1, book.add_shipment(order(1)), none]
  for shipment in shipments { _ = book.add_lot(shipment) }
  book
}

pub type Digit = Int where 0 <= it <= 9

// A delivery for generated tests. Its readings lie close to the limits that `Demands` sets.
pub data Recipe { size: Digit, heaviness: Digit, wetness: Digit, smallness: Digit, flaw: Digit }

pub type FewRecipes = List<Recipe> where it.size <= 6

pub fn Recipe.delivery(self) -> Delivery {
  var made = certified(sound(@size * 3 + 1), :organic)
  made.weight = Tenths.units(made.weight.units + @heaviness * 17)
  made = reading(made, :moisture, Figure(Tenths.units(68 + @wetness * 2)))
  made = reading(made, :bean_count, Figure(Tenths.units(940 + @smallness * 10)))
  match @flaw {
    1 => reading(made, :moisture, none)
    2 => from_district(made, "Suhum")
    3 => Delivery { ..made, certificates: [] }
    4 => Delivery { ..made, received: day("2027-02-01") }  // That's the day that `order` sails.
    5 => Delivery { ..made, received: day("2027-02-02") }
    else => made
  }
}

pub data Demands { averages: Bool, worst: Bool, origin: Bool, organic: Bool }

pub fn Demands.shipment(self, bags: BagCount) -> Shipment {
  var made = order(bags)
  if @averages {
    made = limited(limited(made, :moisture, 7.5), :bean_count, 100.0)
  }

  if @worst { made = limited(made, :wettest, 8.2) }
  if @origin { made.contract.districts = ["Tepa"] }
  if @organic { made.contract.schemes = [:organic] }
  made
}
