import ./fixtures { Spot, certified, day, four_lots, loaded, order, place_of, sound }
import ./outline { lines_of, tally }

data Bag { delivery: Int, number: Int, spot: Spot }

// Reads "1–3, 7" as a buyer would.
fn numbers_in(text: Str) -> List<Int> {
  var numbers = List<Int>()
  for piece in text.split_text(", ") {
    ends = piece.split_text("–").list().map(it => it.to_int() else panic("that isn't a number"))
    for number in ends[0]..=ends[ends.size - 1] { numbers.push(number) }
  }

  numbers
}

test "the printed rows and the tally agree with carrying the bags one by one" (
  moves: List<(u8, u8, Spot)>,
) {
  var book = four_lots([sound(12), sound(12)])
  var bags = List.filled_by(24, at => Bag { delivery: at / 12 + 1, number: at % 12 + 1, spot: 0 })
  for (pick, wanted, to) in moves {
    Bag { delivery, spot: from, .. } = copy bags[pick % 24]
    if from == to { continue }
    var left = 1 + Int(wanted) % bags.count(bag => bag.delivery == delivery and bag.spot == from)
    book.move_bags(delivery, left, place_of(from), place_of(to))
    for edit bag in bags {
      if bag.delivery == delivery and bag.spot == from and left > 0 {
        (bag.spot, left) = (to, left - 1)
      }
    }
  }

  var printed = List<Text>()
  for row in packing_rows(cargo_of(book, 1), day("2027-02-01")) {
    numbers = numbers_in(row.bag_numbers)
    expect row.bags == numbers.size and row.net_kg.units == numbers.size * 625
    for number in numbers {
      printed.push("{row.lot} {row.delivery} {row.waybill} {number}")
    }
  }

  aboard = bags.filter(bag => bag.spot is 1 | 2)
  expect printed.sorted()
    == aboard.map(bag => "Lot {bag.spot} D-0{bag.delivery} WB-{bag.delivery} {bag.number}").sorted()
  (stock, waiting) = (bags.count(bag => bag.spot == 0), bags.count(bag => bag.spot == 4))
  expect tally(book, lines_of(book, day("2027-01-10")))
    == "24 bags: {24 - stock - waiting} in shipments, {waiting} waiting, {stock} in stock"
}

test "a row cites the certificate that's valid on the shipping date, and no other" {
  lapsed =
    certified(certified(sound(5), :organic, until: "2027-01-31"), :fairtrade, from: "2027-02-02")
  cargo = cargo_of(loaded(order(10), [lapsed, certified(lapsed, :organic, from: "2027-02-01")]), 1)
  expect packing_rows(cargo, day("2027-02-01")).map(row => row.certificates)
    == ["", "ORG C-2027-02-01 to 31 Dec 2027"]
}
