// All that a packing list says, on paper and in its CSV file.
import csv
import format { Flat }
import time { Date }
import ./book { Book }
import ./claims { Claim }
import ./contract { Shipment }
import ./issue { Issue }
import ./list_marks { Mark, marks_of }
import ./lot_totals { LotLine, lot_lines }
import ./packing { PackingRow, packing_row, packing_rows, printed_claims }
import ./parcel { Parcel, cargo_of }
import ./review { unmet_terms }
import ./stowage { Stowage, StowageByLot, stowage_at }
import ./words

// `id` is the shipment's, and `issue` is the list's number, or none while it's provisional.
// `stowage` is none if it was issued before lots had containers.
pub data Sheet {
  id: Int,
  issue: Int?,
  dated: Date,
  marks: List<Mark>,
  particulars: List<(Text, Text)>,
  cargo: List<Parcel>,
  ships_on: Date,
  stowage: StowageByLot?,
  claims: List<Claim>,
}

// The shipment's issued list if it has sailed, or else a provisional one.
pub fn sheet_of(book: Book, id: Int, today: Date) -> Sheet? {
  if book.standing_issue(id) is some(issue) { return issued_sheet(issue, book.is_sample) }
  (shipment, cargo) = (try book.shipments.get(id), cargo_of(book, id))
  Sheet {
    id,
    issue: none,
    dated: today,
    marks: marks_of(book.is_sample, unmet: unmet_terms(shipment, cargo)),
    particulars: particulars_of(shipment),
    cargo,
    ships_on: shipment.ships_on,
    stowage: book.stowage_in(id),
    claims: printed_claims(cargo, shipment.ships_on),
  }
}

// This is given neither the book nor today's date, so that every reprint is the same.
pub fn issued_sheet(issue: Issue, is_sample: Bool) -> Sheet {
  var particulars = particulars_of(issue.shipment)
  particulars.push(("Vessel", issue.voyage.vessel))
  particulars.push(("Bill of lading", issue.voyage.bill))
  particulars.push(("Issue", "{issue.number}"))
  Sheet {
    id: issue.id,
    issue: issue.number,
    dated: issue.issued_on,
    marks: marks_of(is_sample, cancelled: issue.cancelled),
    particulars,
    cargo: issue.cargo,
    ships_on: issue.shipment.ships_on,
    stowage: issue.stowage,
    claims: issue.claims,
  }
}

fn particulars_of(shipment: Shipment) -> List<(Text, Text)> {
  [
    ("Buyer", shipment.buyer),
    ("Contract", shipment.reference),
    ("Destination", shipment.destination),
    ("Shipping date", words.date(shipment.ships_on)),
  ]
}

pub fn Sheet.title(self) -> Text { "Packing list S-{@id}" }

// This goes before the date, as in “Issued 8 Jan 2027”.
pub fn Sheet.stage(self) -> Text {
  if @issue is none { "Provisional" } else { "Issued" }
}

// This is printed at the top of every page, so that none can pass for part of another list.
pub fn Sheet.running_head(self) -> Text {
  version: Text = if @issue is some(number) { "Issue {number}" } else { @stage() }
  ([@title(), version] + @marks.map(mark => mark.kind.in_head)).join(" · ")
}

pub fn Sheet.file_name(self) -> Text {
  prefix = @marks.map(mark => "{mark.kind.in_file_name}-").join("")
  suffix: Text = if @issue is some(number) { "-issue-{number}" } else { "" }
  "{prefix}packing-list-S-{@id}{suffix}.csv"
}

pub fn Sheet.rows(self) -> List<PackingRow> { packing_rows(@cargo, @ships_on) }

// A list that was issued with no Lots table is reprinted with none.
pub fn Sheet.lots(self) -> List<LotLine>? { lot_lines(@cargo, try @stowage) }

data StowedRow is csv.Csv { row: Flat<PackingRow>, stowage: Flat<Stowage> }

fn Sheet.write_rows(self, edit table: csv.Writer) {
  // A list that was issued with no containers keeps the columns that it had.
  listed = @stowage else {
    table.write_header<PackingRow>()
    for row in @rows() { table.write_record(row) }
    return
  }

  table.write_header<StowedRow>()
  for part in @cargo {
    table.write_record(StowedRow {
      row: Flat(packing_row(part, @ships_on)),
      stowage: Flat(stowage_at(listed, part.place)),
    })
  }
}

// Only a warning goes above the headings, so that a good list still opens as a plain table.
pub fn Sheet.csv(self) -> Text {
  var table = csv.Writer.for_people(',')
  for mark in @marks {
    if mark.kind.warns_in_file { table.write_row([mark.warning]) }
  }

  @write_rows(edit table) catch _ { panic("each field has a column") }

  var foot = csv.Writer.for_people(',', columns: [:general, :words])
  foot.write_row([@title()])
  foot.write_row([@stage(), words.date(@dated)])
  for (label, value) in @particulars { foot.write_row([label, value]) }
  "\u{feff}{table.take_text()}\r\n{foot.take_text()}"  // Excel needs this mark to read UTF-8.
}
