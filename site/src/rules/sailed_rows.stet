// The issued lists as the rows of a table.
import fields
import time { Date }
import ./book { Book }
import ./corrections { flag_on }
import ./issue { Issue }
import ./parcel { total_bags }

// `id` is the shipment's, `reason` is why the sailing was cancelled, and `flag` names what it would
// now fail.
pub data SailedRow {
  id: Int,
  number: Int,
  buyer: Text,
  reference: Text,
  vessel: Text,
  bill: Text,
  waybills: Text,
  day: Date,
  bags: Int,
  reason: Text?,
  flag: Text?,
}

pub SailedRow is fields.Fields

// The latest day comes first, and within a day the latest issued.
pub fn issue_rows(book: Book) -> List<SailedRow> {
  var rows = book.issues.map(issue => row_of(book, issue))
  rows.sort_by(row => row.day)
  rows.reverse()
  rows
}

fn row_of(book: Book, issue: Issue) -> SailedRow {
  SailedRow {
    id: issue.id,
    number: issue.number,
    buyer: issue.shipment.buyer,
    reference: issue.shipment.reference,
    vessel: issue.voyage.vessel,
    bill: issue.voyage.bill,
    waybills: issue.cargo.map(part => part.delivery.waybill).join(" "),
    day: issue.shipment.ships_on,
    bags: total_bags(issue.cargo),
    reason: issue.cancelled?.reason,
    flag: flag_on(book, issue)?.names(),
  }
}
