// One issue of a packing list, and what has become of its shipment since.
import icons { Icon }
import ../office
import ../rules/issue { Issue }
import ../rules/words
import ./dialogs

pub view SailingDetails(issue: Issue) {
  shipment = issue.shipment

  <article class="details" aria-label="Sailing">
    <header>
      <hgroup>
        <h2>{words.shipment_name(issue.id, shipment)}</h2>
        <p>
          "To {shipment.destination} on {words.date(shipment.ships_on)} · {words.amount(issue.cargo)}"
        </p>
      </hgroup>
      <div class="row">
        <button on.click={dialogs.open(:issued_list(issue.id, issue.number))}>
          <Icon name={icons.printer}/>"Packing list"
        </button>
        if issue.stands() {
          <button on.click={dialogs.open(:cancel_sailing(issue.id, issue.number))}>
            <Icon name={icons.ban}/>"Cancel sailing"
          </button>
        }
      </div>
    </header>
    if issue.cancelled is some(mark) { <p class="alert">{words.cancellation(mark)}</p> }
    <dl class="facts">
      <div><dt>"Contract"</dt><dd>{shipment.reference}</dd></div>
      <div><dt>"Vessel"</dt><dd>{issue.voyage.vessel}</dd></div>
      <div><dt>"Bill of lading"</dt><dd>{issue.voyage.bill}</dd></div>
      <div><dt>"Issue {issue.number}"</dt><dd>{words.date(issue.issued_on)}</dd></div>
    </dl>
    if issue.stands() { <Cargo issue={issue}/> }
  </article>
}

view Cargo(issue: Issue) {
  <section>
    <h3>"What was sent"</h3>
    <ul class="list sent">
      for part in issue.cargo key (part.id, part.place) {
        <li>
          <div>
            <button class="link" on.click={office.select(:parcel(part.id, part.place))}>
              {words.delivery_name(part)}
            </button>
            <small>
              "{words.place(part.place)} · {part.delivery.waybill} · Numbered {words.bag_numbers(part.ranges)}"
            </small>
          </div>
          <span class="number">{words.amount([part])}</span>
        </li>
      }
    </ul>
  </section>
}
