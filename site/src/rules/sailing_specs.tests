// Runs drawn steps against a plain log of what was sent.
import json
import ./audit { read_backup }
import ./book { Refusal }
import ./corrections { corrections_to, flag_on }
import ./delivery { BagCount, Delivery, Figure, Tenths }
import ./fixtures { Spot, at_sea, day, limited, order, place_of, reading, sail_on }
import ./issue { Cancellation }
import ./outline { lines_of, tally }
import ./parcel { cargo_of, total_bags }
import ./sheet { issued_sheet }

type Id = Int where 1 <= it <= 2

// The book has three lots.
type KnownSpot = Spot where it <= 3

type Step =
  | move(Id, u8, KnownSpot, KnownSpot)
  | move_lot(KnownSpot, Id?)
  | break_up(KnownSpot)
  | stow(KnownSpot, u8)
  | dampen(Id, u8)
  | reweigh(Id)
  | remove_delivery(Id)
  | remove_shipment(Id)
  | sail(Id)
  | cancel(Id)

fn take_step(edit book: Book, step: Step) {
  match step {
    :move(id, bags, from, to) => book.move_bags(id, bags % 50, place_of(from), place_of(to))
    :move_lot(lot, shipment) => book.move_lot(lot, shipment)
    :break_up(lot) => book.break_up_lot(lot)
    :stow(lot, number) => book.stow(lot, Stowage { container: "C{number}", seal: "0{number}" })
    :dampen(id, by) => {
      given = book.holdings.get(id)?.delivery else return
      book.correct(id, reading(given, :moisture, Figure(Tenths.units(68 + by % 16))))
    }
    :reweigh(id) => {
      given = book.holdings.get(id)?.delivery else return
      book.correct(id, Delivery { ..given, weight: given.weight + 0.1 })
    }
    :remove_delivery(id) => book.remove_delivery(id)
    :remove_shipment(id) => book.remove_shipment(id)
    :sail(id) => {
      // The contract is fitted to the count, or few drawn shipments could sail.
      bags = BagCount.of(total_bags(cargo_of(book, id))) else return
      book.amend_shipment(id, limited(order(bags), :moisture, 7.5))
      _ = sail_on(edit book, "2027-01-05", id: id)
    }
    :cancel(id) => {
      issue = book.standing_issue(id) else return
      book.cancel_sailing(issue, Cancellation { day: day("2027-01-08"), reason: "Late" })
    }
  }
}

// Each bag that the book has in the shipment, as its delivery and its number.
fn bags_aboard(book: Book, id: Int) -> List<(Int, Int)> {
  var bags = List<(Int, Int)>()
  for delivery, held in book.holdings {
    for at, place in held.runs.flat_map(run => List.filled(run.bags, run.place)) {
      if place is :lot(lot) and book.lots.get(lot)?.shipment == id { bags.push((delivery, at + 1)) }
    }
  }

  bags
}

data Sent { id: Int, file: Text, bags: List<(Int, Int)>, stands: Bool = true }

fn sent_last(book: Book) -> Sent {
  issue = book.issues[book.issues.size - 1]
  Sent { id: issue.id, file: issued_sheet(issue, false).csv(), bags: bags_aboard(book, issue.id) }
}

test "whatever is done, each list reads as it did, sailed bags stay, and a backup restores" (
  steps: List<Step>,
) {
  set_time_limit(120s)
  var book = at_sea()
  book.move_bags(2, 20, :stock, :lot(book.add_lot(book.add_shipment(order(20)))))
  _ = book.add_lot(none)
  var log: List<Sent> = [sent_last(book)]
  for step in steps {
    take_step(edit book, step) catch Refusal(_) { continue }
    if book.issues.size > log.size { log.push(sent_last(book)) }
    for edit sent in log {
      if step is :cancel(id) and id == sent.id { sent.stands = false }
    }

    expect book.issues.size == log.size
    for at, sent in log {
      file = issued_sheet(book.issues[at], false).csv()
      mark = if sent.stands { "" } else { "Cancelled on 8 Jan 2027: Late\r\n" }
      expect file == sent.file.replace("\u{feff}", "\u{feff}{mark}")
      if sent.stands { expect bags_aboard(book, sent.id) == sent.bags }

      // Only a correction can raise a flag.
      issue = book.issues[at]
      expect flag_on(book, issue) is none or not corrections_to(book, issue).is_empty()
    }

    sailed = log.sum(sent => if sent.stands { sent.bags.size } else { 0 })
    totals = tally(book, lines_of(book, day("2027-01-08")))
    expect if sailed > 0 {
      totals.contains(": {sailed} sailed")
    } else {
      not totals.contains("sailed")
    }
  }

  expect read_backup(json.encode(book)) == book
}
