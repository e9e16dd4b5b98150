import ./book { Book, Refusal }
import ./fixtures { day, in_containers, two_lots }
import ./parcel { cargo_of }
import ./sheet { sheet_of }
import ./words

fn lines_in(book: Book, id: Int = 1) -> List<Text> {
  lines = sheet_of(book, id, day("2027-01-08"))?.lots() else panic("it's a provisional list")
  lines.map(it => "{words.place(it.lot)}|{it.container}|{it.seal}|{it.bags}|{it.weight}")
}

test "a lot's line follows its bags, and a new lot's has no numbers" {
  expect lines_in(two_lots()) == ["Lot 1|||200|125033", "Lot 2|||100|62467"]
  var book = in_containers()
  book.move_bags(2, 10, :lot(1), :lot(2))
  expect lines_in(book) == ["Lot 1|MSKU1234565|004821|190|118780", "Lot 2|TGHU7654320||110|68720"]
  book.move_bags(3, 10, :lot(2), :lot(book.add_lot(1)))
  expect lines_in(book)[1..] == ["Lot 2|TGHU7654320||100|62480", "Lot 3|||10|6240"]
  expect words.amount(cargo_of(book, 1)) == "300 bags · 18,750.0 kg"
}

test "a lot's line goes with it to another shipment" {
  var book = in_containers()
  expect lines_in(book, id: 2) == []
  book.move_lot(2, 2)
  expect lines_in(book) == ["Lot 1|MSKU1234565|004821|200|125033"]
  expect lines_in(book, id: 2) == ["Lot 2|TGHU7654320||100|62467"]
}

test "lots that share a container have a line each, and an empty lot has none" {
  var book = in_containers()
  book.stow(2, Stowage { container: "MSKU1234565" })
  book.stow(book.add_lot(1), book.stowage_of(1))
  expect lines_in(book) == ["Lot 1|MSKU1234565|004821|200|125033", "Lot 2|MSKU1234565||100|62467"]
}

test "Lot 2 comes before Lot 10, whatever order the rows are in" {
  var book = two_lots()
  for _ in 3..=10 { _ = book.add_lot(1) }
  book.move_bags(1, 5, :lot(1), :lot(10))
  expect lot_lines(cargo_of(book, 1).reversed(), Map()).map(line => words.place(line.lot))
    == ["Lot 1", "Lot 2", "Lot 10"]
}

type OneToThree = Int where 1 <= it <= 3

test "after any moves, the lines are what a calculator makes of the printed rows" (
  moves: List<(OneToThree, u8, OneToThree, OneToThree)>,
) {
  var book = two_lots()
  _ = book.add_lot(1)
  for (id, bags, from, to) in moves {
    book.move_bags(id, bags % 60, :lot(from), :lot(to)) catch Refusal(_) { continue }
  }

  sheet = sheet_of(book, 1, day("2027-01-08")) else panic("S-1 is in the book")
  expect lines_in(book) == ["Lot 1", "Lot 2", "Lot 3"].filter_map(lot => {
    rows = sheet.rows().filter(row => row.lot == lot)
    if rows.is_empty() { return none }
    "{lot}|||{rows.sum(row => row.bags)}|{rows.sum(row => row.net_kg.units)}"
  })
}
