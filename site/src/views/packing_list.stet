// A shipment's packing list. It's a dialog, since an open dialog is printed in place of the page.
import browser
import icons { Icon }
import extra/data_table { Query, column }
import widgets/dialog
import ../office
import ../rules/claims
import ../rules/contract { Shipment }
import ../rules/findings { findings_of }
import ../rules/packing { PackingRow, packing_csv, packing_rows, printed_claims, sample_warning }
import ../rules/parcel { Parcel }
import ../rules/review { is_ready }
import ../rules/words
import ./marks { QualityFacts }

pub view PackingList(id: Int, shipment: Shipment, cargo: [Parcel], on.close) {
  live rows = packing_rows(cargo, shipment.ships_on)
  live is_draft = not is_ready(shipment, cargo)
  live is_sample = office.book.is_sample
  live kind = (if @is_sample { "Sample-" } else { "" }) + (if @is_draft { "DRAFT-" } else { "" })
  live file_name = "{@kind}packing-list-S-{id}.csv"
  live claimed = printed_claims(cargo, shipment.ships_on)

  <dialog.Dialog aria-label="Packing list" class="packing" on.close={on.close()}>
    <div class="row tools">
      <button class="primary" on.click={Window.print()}><Icon name={icons.printer}/>"Print"</button>
      <button on.click={Files.download(File([packing_csv(@rows, @is_sample)], @file_name))}>
        <Icon name={icons.download}/>"Download CSV"
      </button>
      <button class="ghost end" on.click={on.close()}>"Close"</button>
    </div>
    <div class="paper">
      <header>
        <h2>"Packing list S-{id}"</h2><p>"Ghana cocoa beans · Issued {words.date(office.today)}"</p>
      </header>
      if @is_sample { <p class="sample">{sample_warning}</p> }
      if @is_draft {
        unmet = findings_of(shipment, cargo).filter(it => it.verdict != :met).map(it => it.term)
        <p class="draft">"DRAFT. These terms of the contract aren't met: {unmet.join(", ")}."</p>
      }
      <dl class="facts parties">
        <div><dt>"Buyer"</dt><dd>{shipment.buyer}</dd></div>
        <div><dt>"Contract"</dt><dd>{shipment.reference}</dd></div>
        <div><dt>"Destination"</dt><dd>{shipment.destination}</dd></div>
        <div><dt>"Shipping date"</dt><dd>{words.date(shipment.ships_on)}</dd></div>
      </dl>
      <PackingTable rows={@rows}/>
      <p class="total">"Total: {words.amount(cargo)}"</p>
      <QualityFacts parcels={cargo}/>
      <p class="claimed">
        if @claimed.is_empty() {
          "No claim is true of every bag."
        } else {
          "True of every bag: {words.claim_names(@claimed)}."
        }
      </p>
      <small class="muted">
        "FT is Fairtrade, RA is Rainforest Alliance and ORG is Organic. "
        "The bean count is averaged by weight, and each defect is the worst delivery's. "
        "Part of a delivery is given its share of the whole delivery's weight."
      </small>
      <div class="signatures"><span>"Prepared by"</span><span>"Checked by"</span></div>
    </div>
  </dialog.Dialog>
}

view PackingTable(rows: List<PackingRow>) {
  live columns = [
    column("lot", "Lot", sortable: false),
    column("delivery", "Delivery", sortable: false),
    column("society", "Society", sortable: false, cell_class: "wrap"),
    column("bag_numbers", "Bag nos.", sortable: false, cell_class: "wrap"),
    column("bags", "Bags", sortable: false),
    column("net_kg", "Net weight", sortable: false),
    column("moisture", "Moisture", sortable: false),
    column("certificates", "Valid certificates", sortable: false, cell_class: "wrap"),
  ]
  live one_page = Query { page_size: max(1, rows.size) }
  live table = data_table.table(rows, row => "{row.lot} {row.delivery}", @columns, @one_page)

  <data_table.Table table={@table} label="Bags in the shipment">
    view cell(row, field) {
      match field {
        "delivery" => <p>{row.delivery}<br/><small>{row.waybill}</small></p>
        "society" => <p>{row.society}<br/><small>{row.district}</small></p>
        "net_kg" => "{words.kilograms(row.net_kg.units)}"
        "moisture" => if row.moisture is some(figure) { "{figure}%" } else { "missing" }
        "certificates" => <small class="valid">
          if row.certificates.is_empty() { "none" } else { "{row.certificates}" }
        </small>
        else => "{@table.cell_text(row, field)}"
      }
    }
  </data_table.Table>
}
