// Every list that has been issued, in a table to search, or else the one that's been opened.
import icons { Icon }
import extra/data_table { column }
import ../rules/sailed_rows { issue_rows }
import ../rules/words
import ../state/navigation
import ../state/office
import ./dialogs
import ./sailing_details { SailingDetails }

pub view SailedScreen() {
  // The table stays while it's hidden, and so keeps its search.
  <section class="sailed" aria-label="Sailed" hidden={navigation.open_issue is not none}>
    <SailedTable/>
  </section>
  if navigation.open_issue is some(issue) {
    <div class="opened">
      <button class="ghost" on.click={navigation.show(:sailed)}>
        <Icon name={icons.arrow_left}/>"Back to Sailed"
      </button>
      <SailingDetails issue={issue}/>
    </div>
  }
}

view SailedTable() {
  live columns = [
    column("buyer", "Shipment", sortable: false, cell_class: "wrap"),
    column("reference", "Contract", sortable: false),
    column("vessel", "Vessel", sortable: false, also_shows: ["bill", "waybills"]),
    column("day", "Sailed on", sortable: false, searchable: false),
    column("bags", "Bags", sortable: false, searchable: false),
    column("list", "Packing list", has_data: false),
    column("flag", "Flag", sortable: false, cell_class: "wrap", searchable: false),
  ]
  live table = data_table.table(issue_rows(office.book), row => "{row.id}-{row.number}", @columns)

  <p class="muted">"Search by buyer, contract number, vessel, bill of lading or waybill."</p>
  <data_table.Search table={@table}/>
  <data_table.Table
    table={@table}
    label="Sailed shipments"
    empty="Nothing has sailed yet. Select a shipment in the outline, and press Mark as sailed."
  >
    view cell(row, field) {
      match field {
        "buyer" => <button class="link" on.click={navigation.show_issue(row.id, row.number)}>
          "S-{row.id} {row.buyer}"
        </button>
        "vessel" => <span>{row.vessel}<br/><small class="muted">{row.bill}</small></span>
        "day" => "{words.date(row.day)}"
        "list" => <button
          class="small"
          aria-label="Issue {row.number} of S-{row.id}"
          on.click={dialogs.open(:issued_list(row.id, row.number))}
        >
          <Icon name={icons.printer}/>"Issue {row.number}"
        </button>
        "flag" => if row.reason is some(reason) {
          <span><span class="badge">"Cancelled"</span>" "<small>{reason}</small></span>
        } else if row.flag is some(names) {
          <span><span class="badge danger">"Warn the buyer"</span>" "<small>{names}</small></span>
        }
        else => "{@table.cell_text(row, field)}"
      }
    }
  </data_table.Table>
  <data_table.Footer table={@table}/>
}
