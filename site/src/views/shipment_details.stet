import icons { Icon }
import widgets/dialog
import ../rules/contract { Shipment }
import ../rules/outline { Line }
import ../rules/parcel { total_bags }
import ../rules/words
import ../state/commands
import ../state/office
import ./claims_panel { ClaimsPanel }
import ./dialogs
import ./filling_card { FillingCard }
import ./marks { StatusBadge }
import ./spoilers_panel { SpoilersPanel }
import ./terms_table { TermsTable }

pub view ShipmentDetails(id: Int, shipment: Shipment, line: Line) {
  <header>
    <hgroup>
      <div class="row">
        <h2>{line.title}</h2>
        if line.status is some(status) { <StatusBadge status={status}/> }
      </div>
      <p>
        "To {shipment.destination} on {words.date(shipment.ships_on)} · {words.amount(line.parcels)}"
      </p>
    </hgroup>
    <div class="row">
      <button on.click={dialogs.open(:packing_list(id))}>
        <Icon name={icons.printer}/>"Packing list"
      </button>
      <button on.click={dialogs.open(:sail(id))}>
        <Icon name={icons.anchor}/>"Mark as sailed"
      </button>
      <button on.click={dialogs.open(:edit_shipment(id))}>
        <Icon name={icons.pencil}/>"Edit contract"
      </button>
      <button
        class="ghost icon"
        aria-label="Delete shipment"
        data-tip="Delete shipment"
        on.click={ask_to_delete(id)}
      >
        <Icon name={icons.trash_2}/>
      </button>
    </div>
  </header>

  wanted = shipment.contract.bags - total_bags(line.parcels)

  if wanted > 0 { <FillingCard id={id} line={line} wanted={wanted}/> }
  if wanted < 0 {
    <p class="plan">
      "This shipment is {words.bags(-wanted)} over. Choose a delivery, and move some of it out."
    </p>
  }
  <ClaimsPanel line={line}/>
  if not line.blamed.is_empty() { <SpoilersPanel id={id} blamed={line.blamed}/> }
  <TermsTable shipment={shipment} cargo={line.parcels}/>
}

action ask_to_delete(id: Int) {
  skip if running

  detail = "Its lots stay whole, and wait for another shipment."
  if await dialog.confirm("Delete S-{id}?", detail, accept: "Delete", is_destructive: true) {
    office.change(book => book.remove_shipment(id)) catch refusal { commands.complain(refusal) }
  }
}
