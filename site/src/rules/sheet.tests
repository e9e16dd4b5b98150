import ./delivery { Delivery }
import ./sample { sample_book }
import ./fixtures {
  at_sea, at_the_quay, call_back, day, delivery_in, in_containers, sail_on, two_lots,
}

const listed_rows: List<Text> = [
  "\u{feff}lot,delivery,waybill,society,district,bag_numbers,bags,net_kg,moisture,certificates,"
    + "container,seal",
  "Lot 1,D-01,WB-1,Nkabom,Tepa,1–100,100,6250.0,7.0,FT C-2026-01-01 to 5 Jan 2027,,",
  "Lot 1,D-02,WB-2,Nkabom,Tepa,1–100,100,6250.0,7.4,FT C-2026-01-01 to 5 Jan 2027,,",
  "",
  "Packing list S-1",
]

fn csv_lines(sheet: Sheet) -> List<Text> {
  sheet.csv().split_text("\r\n").list().map(line => "{line}")
}

test "an issued list's file has its rows, and then its date, parties, voyage and number" {
  sheet = issued_sheet(at_sea().issues[0], false)
  expect sheet.file_name() == "packing-list-S-1-issue-1.csv"
  expect csv_lines(sheet)[..5] == listed_rows
  expect csv_lines(sheet)[5..] == [
    "Issued,8 Jan 2027",
    "Buyer,Amstel",
    "Contract,C-1",
    "Destination,Amsterdam",
    "Shipping date,5 Jan 2027",
    "Vessel,Volta Star",
    "Bill of lading,BL-77",
    "Issue,1",
    "",
  ]
}

test "before sailing, the file says “Provisional”" {
  sheet = sheet_of(at_the_quay(), 1, day("2027-01-07")) else panic("S-1 is in the book")
  expect csv_lines(sheet)[..6] == listed_rows + ["Provisional,7 Jan 2027"]
  expect not sheet.csv().contains("Issue") and sheet.file_name() == "packing-list-S-1.csv"
}

test "cancelling adds one line to the file, and a word to its name" {
  var book = at_sea()
  call_back(edit book)
  is_sample = each(false, true)
  (before, after) =
    (issued_sheet(at_sea().issues[0], is_sample), issued_sheet(book.issues[0], is_sample))
  mark = "Cancelled on 8 Jan 2027: Wrong readings\r\n"
  expect after.csv().contains(mark) and after.csv().replace(mark, "") == before.csv()
  expect after.file_name() == before.file_name().replace("packing", "CANCELLED-packing")
}

test "a draft is marked in its head and its file's name, but only the sample's warning is in the file" {
  today = day("2027-01-08")
  sheet = sheet_of(sample_book(today), 3, today) else panic("S-3 is in the sample")
  sample = "Sample. This cocoa is invented, and can't be shipped."
  expect sheet.marks.map(mark => mark.warning)
    == [sample, "DRAFT. These terms of the contract aren't met: Average moisture."]
  expect sheet.running_head() == "Packing list S-3 · Provisional · Sample · DRAFT"
  expect sheet.file_name() == "Sample-DRAFT-packing-list-S-3.csv"
  expect csv_lines(sheet)[0].contains(sample) and not sheet.csv().contains("DRAFT")
}

test "a spreadsheet won't run a vessel's name, or drop the zeros of a bill of lading" {
  var issue = copy at_sea().issues[0]
  (issue.voyage.vessel, issue.voyage.bill) = ("=1+1", "0077")
  text = issued_sheet(issue, false).csv()
  expect text.contains("'=1+1") and text.contains("'0077")
}

// The lines of S-1's file between the headings and the block at its foot.
fn rows_in_file(book: Book) -> List<Text> {
  lines = csv_lines(sheet_of(book, 1, day("2027-01-08")) else panic("S-1 is in the book"))
  lines[1..lines.find("Packing list S-1") else panic("it has a foot")]
}

test "each row ends in its lot's numbers or in empty cells, and no line has totals" {
  rows = [
    "Lot 1,D-01,WB-1,Nkabom,Tepa,1–100,100,6250.0,7.0,",
    "Lot 1,D-02,WB-2,Nkabom,Tepa,1–100,100,6253.3,7.0,",
    "Lot 2,D-02,WB-2,Nkabom,Tepa,101–150,50,3126.7,7.0,",
    "Lot 2,D-03,WB-3,Nkabom,Tepa,1–50,50,3120.0,7.0,",
  ]
  expect rows_in_file(two_lots()) == rows.map(row => "{row},,") + [""]
  var book = in_containers()
  if each(false, true) { _ = sail_on(edit book, "2027-01-08") }

  // The writer puts quotes around every cell of a row in which it marks one.
  expect rows_in_file(book).map(row => row.replace(`"`, "")) == [
    "{rows[0]},MSKU1234565,'004821",
    "{rows[1]},MSKU1234565,'004821",
    "{rows[2]},TGHU7654320,",
    "{rows[3]},TGHU7654320,",
    "",
  ]
}

test "a container or a seal is written just as a waybill is" {
  text = each("004821", "4821", "123456789012", "1E5", "=1+1", "A,B", `A"B`)
  var book = two_lots()
  book.correct(1, Delivery { ..delivery_in(book, 1), waybill: text })
  book.stow(1, Stowage { container: text, seal: text })
  cells = csv.rows(rows_in_file(book)[0], ',')[0]
  expect cells[10..] == [cells[2], cells[2]] and csv.unescape_formula(cells[2]) == text
}
