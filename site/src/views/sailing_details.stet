// One issue of a packing list, and what has become of its shipment since.
import icons { Icon }
import extra/data_table { Query, column }
import ../rules/corrections { corrections_to }
import ../rules/issue { Issue }
import ../rules/words
import ../state/navigation
import ../state/office
import ./dialogs
import ./flag_alert { FlagAlert }

pub view SailingDetails(issue: Issue) {
  shipment = issue.shipment

  <article class="details" aria-label="Sailing">
    <header>
      <hgroup>
        <h2>{words.shipment_name(issue.id, shipment)}</h2>
        <p>
          "To {shipment.destination} on {words.date(shipment.ships_on)} · {words.amount(issue.cargo)}"
        </p>
      </hgroup>
      <div class="row">
        <button on.click={dialogs.open(:issued_list(issue.id, issue.number))}>
          <Icon name={icons.printer}/>"Packing list"
        </button>
        if issue.stands() {
          <button on.click={dialogs.open(:cancel_sailing(issue.id, issue.number))}>
            <Icon name={icons.ban}/>"Cancel sailing"
          </button>
        }
      </div>
    </header>
    if issue.cancelled is some(mark) { <p class="alert">{words.cancellation(mark)}</p> }
    <FlagAlert issue={issue}/>
    <dl class="facts">
      <div><dt>"Contract"</dt><dd>{shipment.reference}</dd></div>
      <div><dt>"Vessel"</dt><dd>{issue.voyage.vessel}</dd></div>
      <div><dt>"Bill of lading"</dt><dd>{issue.voyage.bill}</dd></div>
      <div><dt>"Issue {issue.number}"</dt><dd>{words.date(issue.issued_on)}</dd></div>
    </dl>
    <Corrections issue={issue}/>
    if issue.stands() { <Cargo issue={issue}/> }
  </article>
}

view Corrections(issue: Issue) {
  live columns = [
    column("delivery", "Delivery", sortable: false),
    column("fact", "Fact", sortable: false),
    column("issued", "As issued", sortable: false, cell_class: "wrap"),
    column("now", "Now", sortable: false, cell_class: "wrap"),
  ]
  live rows = corrections_to(office.book, issue)
  live one_page = Query { page_size: max(1, @rows.size) }
  live table = data_table.table(@rows, row => "{row.delivery} {row.fact}", @columns, @one_page)

  if @rows.is_empty() { return }
  <section>
    <h3>"Corrected since it was issued"<small>"None of this is on the list."</small></h3>
    <data_table.Table table={@table} label="Corrections" class="corrections"/>
  </section>
}

view Cargo(issue: Issue) {
  <section>
    <h3>"What was sent"</h3>
    <ul class="list sent">
      for part in issue.cargo key part.key() {
        <li>
          <div>
            <button class="link" on.click={navigation.select(:parcel(part.id, part.place))}>
              {words.delivery_name(part)}
            </button>
            <small>
              "{words.place(part.place)} · {part.delivery.waybill} · Numbered {words.bag_numbers(part.ranges)}"
            </small>
          </div>
          <span class="number">{words.amount([part])}</span>
        </li>
      }
    </ul>
  </section>
}
