// A shipment's packing list. It's a dialog, since an open dialog is printed in place of the page.
import browser
import icons { Icon }
import extra/data_table { Query, column }
import widgets/dialog
import ../rules/lot_totals { LotLine }
import ../rules/packing { PackingRow }
import ../rules/sheet { Sheet }
import ../rules/words
import ./marks { QualityFacts }

pub view PackingList(sheet: Sheet, on.close) {
  <dialog.Dialog aria-label="Packing list" class="packing" on.close={on.close()}>
    <div class="row tools">
      <button class="primary" on.click={Window.print()}><Icon name={icons.printer}/>"Print"</button>
      <button on.click={Files.download(File([sheet.csv()], sheet.file_name()))}>
        <Icon name={icons.download}/>"Download CSV"
      </button>
      <button class="ghost end" on.click={on.close()}>"Close"</button>
    </div>
    <div class="pages">
      <div class="running-head"><p>{sheet.running_head()}</p></div>
      <Paper sheet={sheet}/>
    </div>
  </dialog.Dialog>
}

view Paper(sheet: Sheet) {
  <div class="paper">
    <header>
      <h2>{sheet.title()}</h2><p>"Ghana cocoa beans · {sheet.stage()} {words.date(sheet.dated)}"</p>
    </header>
    for mark in sheet.marks key mark.kind { <p class={mark.kind.style}>{mark.warning}</p> }
    <dl class="facts parties">
      for (label, value) in sheet.particulars key label {
        <div><dt>{label}</dt><dd>{value}</dd></div>
      }
    </dl>
    <PackingTable rows={sheet.rows()}/>
    if sheet.lots() is some(lines) { <LotsTable lines={lines}/> }
    <p class="total">"Total: {words.amount(sheet.cargo)}"</p>
    <QualityFacts parcels={sheet.cargo}/>
    <p class="claimed">
      if sheet.claims.is_empty() {
        "No claim is true of every bag."
      } else {
        "True of every bag: {words.claim_names(sheet.claims)}."
      }
    </p>
    <small class="muted">
      "FT is Fairtrade, RA is Rainforest Alliance and ORG is Organic. "
      "The bean count is averaged by weight, and each defect is the worst delivery's. "
      "Part of a delivery is given its share of the whole delivery's weight."
    </small>
    <div class="signatures"><span>"Prepared by"</span><span>"Checked by"</span></div>
  </div>
}

view PackingTable(rows: List<PackingRow>) {
  live columns = [
    column("lot", "Lot", sortable: false),
    column("delivery", "Delivery", sortable: false),
    column("society", "Society", sortable: false, cell_class: "wrap"),
    column("bag_numbers", "Bag nos.", sortable: false, cell_class: "wrap"),
    column("bags", "Bags", sortable: false),
    column("net_kg", "Net weight", sortable: false),
    column("moisture", "Moisture", sortable: false),
    column("certificates", "Valid certificates", sortable: false, cell_class: "wrap"),
  ]
  live one_page = Query { page_size: max(1, rows.size) }
  live table = data_table.table(rows, row => "{row.lot} {row.delivery}", @columns, @one_page)

  <data_table.Table table={@table} label="Bags in the shipment" class="traced">
    view cell(row, field) {
      match field {
        "delivery" => <p>{row.delivery}<br/><small>{row.waybill}</small></p>
        "society" => <p>{row.society}<br/><small>{row.district}</small></p>
        "net_kg" => "{words.kilograms(row.net_kg.units)}"
        "moisture" => if row.moisture is some(figure) { "{figure}%" } else { "missing" }
        "certificates" => <small class="valid">
          if row.certificates.is_empty() { "none" } else { "{row.certificates}" }
        </small>
        else => "{@table.cell_text(row, field)}"
      }
    }
  </data_table.Table>
}

view LotsTable(lines: List<LotLine>) {
  live columns = [
    column("lot", "Lot", sortable: false),
    column("container", "Container", sortable: false, cell_class: "wrap"),
    column("seal", "Seal", sortable: false, cell_class: "wrap"),
    column("bags", "Bags", sortable: false),
    column("weight", "Net weight", sortable: false),
  ]
  live one_page = Query { page_size: max(1, lines.size) }
  live table = data_table.table(lines, line => words.place(line.lot), @columns, @one_page)

  <section class="lots">
    <h3>"Lots"</h3>
    <data_table.Table table={@table} label="Lots" empty="No lot has any bags.">
      view cell(line, field) {
        match field {
          "lot" => "{words.place(line.lot)}"
          "container" => "{words.or_dash(line.container)}"
          "seal" => "{words.or_dash(line.seal)}"
          "weight" => "{words.kilograms(line.weight)}"
          else => "{@table.cell_text(line, field)}"
        }
      }
    </data_table.Table>
  </section>
}
