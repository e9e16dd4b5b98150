import json
import ./audit { read_backup }
import ./fixtures { at_sea, at_the_quay, call_back, complaint_about, in_containers, sail_on }

// The book's backup, with its last `was` edited.
fn edited_backup(book: Book, was: Str, edited: Str) -> Text {
  pieces = json.encode(book).split_text(was).list()
  expect pieces.size > 1
  pieces[..pieces.size - 1].join(was) + edited + pieces[pieces.size - 1]
}

const sailed_run = `{"bags":100,"place":{"lot":1}}`
const stock_run = `{"bags":50,"place":"stock"}`

test "a backup is refused if a sailed shipment's bags aren't those on its list" {
  (was, edited) = each(
    (sailed_run, `{"bags":100,"place":"stock"}`),
    (stock_run, `{"bags":50,"place":{"lot":1}}`),
    (
      `{"bags":100,"place":{"lot":1}},{"bags":50,"place":"stock"}`,
      `{"bags":50,"place":"stock"},{"bags":100,"place":{"lot":1}}`,
    ),
    (`"shipment":1,`, ""),
    (`"last":100`, `"last":101`),
    ("WB-2", "WB-3"),
    ("9375.0", "9375.1"),
    ("62500", "62501"),
    ("Amstel", "Elbe"),
  )
  expect complaint_about(edited_backup(at_sea(), was, edited))
    == "S-1 has sailed, but its bags or details differ from its packing list."
}

test "a backup is refused if a sailed lot's numbers aren't those on its list, unless that's cancelled" {
  var book = in_containers()
  _ = sail_on(edit book, "2027-01-08")
  (was, edited) = each(
    ("004821", "4821"),
    ("TGHU7654320", ""),
    (`"stowage":{"container":"MSKU`, `"stowage":{"container":"CMAU`),
    (`"stowage":[`, `"unknown":[`),
  )
  expect complaint_about(edited_backup(book, was, edited))
    == "S-1 has sailed, but its bags or details differ from its packing list."
  call_back(edit book)
  expect complaint_about(edited_backup(book, was, edited)) == ""
}

test "a cancelled list holds no bags" {
  var book = at_sea()
  call_back(edit book)
  expect complaint_about(edited_backup(book, sailed_run, `{"bags":100,"place":"stock"}`)) == ""
}

// The complaint about an edit to the second of two cancelled lists.
fn slip_after(was: Str, edited: Str) -> Text {
  var book = at_sea()
  call_back(edit book)
  _ = sail_on(edit book, "2027-01-05")
  call_back(edit book)
  complaint_about(edited_backup(book, was, edited))
    .replace("Issue 2 of S-1's packing list has ", "")
}

test slip_after {
  "Volta Star", "Volta Moon"           => ""
  "Volta Star", " "                    => "no vessel."
  "BL-77", ""                          => "no bill of lading."
  "Wrong readings", ""                 => "no reason for its cancellation."
  "Amstel", ""                         => "no buyer."
  "Nkabom", ""                         => "no society."
  ",7.4]", ",8.2]"                     => "a cargo that doesn't meet its contract."
  `"fairtrade"}`, `"organic"}`         => "a claim that isn't true of every bag."
  `on":"2027-01-05`, `on":"2027-01-09` => "a shipping date after its date of issue."
}

test "a shipment's issues are numbered in turn, and only its last can stand" {
  var book = at_sea()
  call_back(edit book)
  _ = sail_on(edit book, "2027-01-05")
  expect read_backup(json.encode(book)) == book
  mark = `,"cancelled":{"day":"2027-01-08","reason":"Wrong readings"}`
  for (was, edited) in [(`"number":2`, `"number":3`), (mark, "")] {
    expect complaint_about(edited_backup(book, was, edited))
      .contains("the wrong number, or follows one that isn't")
  }
}

test "a backup still restores after a move has joined two sailed runs" {
  halves = `{"bags":40,"place":{"lot":1}},{"bags":60,"place":{"lot":1}}`
  var book = read_backup(json.encode(at_the_quay()).replace(sailed_run, halves))
  _ = sail_on(edit book, "2027-01-05")
  book.move_bags(2, 5, :stock, :lot(book.add_lot(none)))
  expect book.issues[0].cargo[1].ranges.size == 2 and cargo_of(book, 1)[1].ranges.size == 1
  expect read_backup(json.encode(book)) == book
}
