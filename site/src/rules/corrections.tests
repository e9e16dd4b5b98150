import ./fixtures { at_sea, at_the_quay, call_back, certified, day, delivery_in, reading, sail_on }

// The corrections that S-1 shows once D-02 is like this, and then any flag.
fn shown_after(given: Delivery, take book: Book = at_sea()) -> List<Text> {
  book.correct(2, given)
  issue = book.issues[0]
  rows = corrections_to(book, issue).map(it => "{it.delivery} {it.fact}: {it.issued} → {it.now}")
  if flag_on(book, issue) is some(flag) { rows + ["Flag: {flag.names()}"] } else { rows }
}

test "each changed fact is shown, and flagged only if a term or a printed claim would fail" {
  was = delivery_in(at_sea(), 2)
  expect shown_after(was) == []
  expect shown_after(Delivery { ..was, society: "Odo" }) == ["D-02 Society: Nkabom → Odo"]
  expect shown_after(Delivery { ..was, district: "Offinso" })
    == ["D-02 District: Tepa → Offinso", "Flag: Tepa district"]
  expect shown_after(Delivery { ..was, received: day("2027-01-05") })
    == ["D-02 Received: 1 Dec 2026 → 5 Jan 2027"]
  expect shown_after(Delivery { ..was, received: day("2027-01-06") })[1] == "Flag: Received"
  expect shown_after(reading(was, :moisture, 8.0)) == ["D-02 Moisture: 7.4% → 8.0%"]
  expect shown_after(reading(was, :moisture, 8.1))[1] == "Flag: Average moisture"
  expect shown_after(reading(was, :moisture, none))
    == ["D-02 Moisture: 7.4% → missing", "Flag: Average moisture"]
  expect shown_after(reading(was, :bean_count, none))
    == ["D-02 Bean count: 95.0 per 100 g → missing"]
  expect shown_after(reading(was, :slaty, 3.1))
    == ["D-02 Slaty beans: 1.0% → 3.1%", "Flag: Grade I"]
  expect shown_after(certified(was, :organic))
    == ["D-02 Organic certificate: none → C-2027-01-01, 1 Jan 2027 to 31 Dec 2027"]
  bare = Delivery { ..was, certificates: [] }
  expect shown_after(certified(bare, :fairtrade, from: "2026-01-01", until: "2027-01-04")) == [
    "D-02 Fairtrade certificate: C-2026-01-01, 1 Jan 2026 to 5 Jan 2027 → "
      + "C-2026-01-01, 1 Jan 2026 to 4 Jan 2027",
    "Flag: Fairtrade, Fairtrade certified",
  ]
}

test "a delivery in two lots is shown once, and the order of its certificates isn't a change" {
  var book = at_the_quay()
  was = certified(delivery_in(book, 2), :fairtrade)
  book.correct(2, was)
  book.move_bags(2, 30, :lot(1), :lot(book.add_lot(1)))
  _ = sail_on(edit book, "2027-01-05")
  now = Delivery { ..was, society: "Odo", certificates: was.certificates.reversed() }
  expect shown_after(now, book: book) == ["D-02 Society: Nkabom → Odo"]
}

test "a cancelled list shows no correction, and is never flagged" {
  var book = at_sea()
  call_back(edit book)
  expect shown_after(reading(delivery_in(book, 2), :moisture, 9.0), book: book) == []
}
