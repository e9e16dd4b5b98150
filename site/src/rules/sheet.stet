// All that a packing list says, on paper and in its CSV file.
import csv
import format { Flat }
import time { Date }
import ./book { Book }
import ./claims { Claim }
import ./contract { Shipment }
import ./issue { Issue }
import ./lot_totals { LotLine, lot_lines }
import ./packing { PackingRow, packing_rows, printed_claims }
import ./parcel { Parcel, cargo_of }
import ./review { Term, unmet_terms }
import ./stowage { Stowage, StowageByLot, stowage_at }
import ./words

// `stage` goes before `dated`, as in “Issued 8 Jan 2027”. With any `unmet` term, it's a draft.
// `stowage` is none if it was issued before lots had containers. `running_head` is printed at the
// top of every page, so that none can pass for part of another list.
pub data Sheet {
  title: Text,
  running_head: Text,
  stage: Text,
  dated: Date,
  warnings: List<Text>,
  unmet: List<Term>,
  particulars: List<(Text, Text)>,
  cargo: List<Parcel>,
  rows: List<PackingRow>,
  stowage: StowageByLot?,
  claims: List<Claim>,
  file_name: Text,
}

// The shipment's issued list if it has sailed, or else a provisional one.
pub fn sheet_of(book: Book, id: Int, today: Date) -> Sheet? {
  if book.standing_issue(id) is some(issue) { return issued_sheet(issue, book.is_sample) }
  (shipment, cargo) = (try book.shipments.get(id), cargo_of(book, id))
  unmet = unmet_terms(shipment, cargo)
  kind = if unmet.is_empty() { "" } else { "DRAFT-" }
  Sheet {
    title: "Packing list S-{id}",
    running_head: running_head(
      id,
      "Provisional",
      book.is_sample,
      if unmet.is_empty() { none } else { "DRAFT" },
    ),
    stage: "Provisional",
    dated: today,
    warnings: sample_warnings(book.is_sample),
    unmet,
    particulars: particulars_of(shipment),
    cargo,
    rows: packing_rows(cargo, shipment.ships_on),
    stowage: book.stowage_in(id),
    claims: printed_claims(cargo, shipment.ships_on),
    file_name: file_name("{kind}packing-list-S-{id}", book.is_sample),
  }
}

// This is given neither the book nor today's date, so that every reprint is the same.
pub fn issued_sheet(issue: Issue, is_sample: Bool) -> Sheet {
  var warnings = sample_warnings(is_sample), particulars = particulars_of(issue.shipment)
  if issue.cancelled is some(mark) { warnings.push(words.cancellation(mark)) }
  particulars.push(("Vessel", issue.voyage.vessel))
  particulars.push(("Bill of lading", issue.voyage.bill))
  particulars.push(("Issue", "{issue.number}"))
  kind = if issue.stands() { "" } else { "CANCELLED-" }
  Sheet {
    title: "Packing list S-{issue.id}",
    running_head: running_head(
      issue.id,
      "Issue {issue.number}",
      is_sample,
      if issue.stands() { none } else { "Cancelled" },
    ),
    stage: "Issued",
    dated: issue.issued_on,
    warnings,
    unmet: [],
    particulars,
    cargo: issue.cargo,
    rows: packing_rows(issue.cargo, issue.shipment.ships_on),
    stowage: issue.stowage,
    claims: issue.claims,
    file_name: file_name("{kind}packing-list-S-{issue.id}-issue-{issue.number}", is_sample),
  }
}

fn running_head(id: Int, version: Str, is_sample: Bool, mark: Str?) -> Text {
  var head = "Packing list S-{id} · {version}"
  if is_sample { head.add(" · Sample") }
  if mark is some(word) { head.add(" · {word}") }
  head
}

fn sample_warnings(is_sample: Bool) -> List<Text> {
  if is_sample { ["Sample. This cocoa is invented, and can't be shipped."] } else { [] }
}

fn file_name(stem: Str, is_sample: Bool) -> Text {
  if is_sample { "Sample-{stem}.csv" } else { "{stem}.csv" }
}

fn particulars_of(shipment: Shipment) -> List<(Text, Text)> {
  [
    ("Buyer", shipment.buyer),
    ("Contract", shipment.reference),
    ("Destination", shipment.destination),
    ("Shipping date", words.date(shipment.ships_on)),
  ]
}

// A list that was issued with no Lots table is reprinted with none.
pub fn Sheet.lots(self) -> List<LotLine>? { lot_lines(@cargo, try @stowage) }

data StowedRow is csv.Csv { row: Flat<PackingRow>, stowage: Flat<Stowage> }

fn Sheet.write_rows(self, edit table: csv.Writer) {
  // A list that was issued with no containers keeps the columns that it had.
  listed = @stowage else {
    table.write_header<PackingRow>()
    for row in @rows { table.write_record(row) }
    return
  }

  table.write_header<StowedRow>()
  for at, part in @cargo {
    table.write_record(StowedRow {
      row: Flat(@rows[at]),
      stowage: Flat(stowage_at(listed, part.place)),
    })
  }
}

// Only a warning goes above the headings, so that a good list still opens as a plain table.
pub fn Sheet.csv(self) -> Text {
  var table = csv.Writer.for_people(',')
  for warning in @warnings { table.write_row([warning]) }
  @write_rows(edit table) catch _ { panic("each field has a column") }

  var foot = csv.Writer.for_people(',', columns: [:general, :words])
  foot.write_row([@title])
  foot.write_row([@stage, words.date(@dated)])
  for (label, value) in @particulars { foot.write_row([label, value]) }
  "\u{feff}{table.take_text()}\r\n{foot.take_text()}"  // Excel needs this mark to read UTF-8.
}
