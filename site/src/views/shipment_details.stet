import icons { Icon }
import ../rules/contract { Shipment }
import ../rules/outline { Line }
import ../rules/words
import ./claims_panel { ClaimsPanel }
import ./marks { StatusBadge }
import ./dialogs
import ./spoilers_panel { SpoilersPanel }
import ./terms_table { TermsTable }

pub view ShipmentDetails(id: Int, shipment: Shipment, line: Line) {
  <header>
    <hgroup>
      <div class="row">
        <h2>{line.title}</h2>
        if line.status is some(status) { <StatusBadge status={status}/> }
      </div>
      <p>
        "To {shipment.destination} on {words.date(shipment.ships_on)} · {words.amount(line.parcels)}"
      </p>
    </hgroup>
    <div class="row">
      <button on.click={dialogs.open(:packing_list(id))}>
        <Icon name={icons.printer}/>"Packing list"
      </button>
    </div>
  </header>
  <ClaimsPanel line={line}/>
  if not line.blamed.is_empty() { <SpoilersPanel id={id} blamed={line.blamed}/> }
  <TermsTable shipment={shipment} cargo={line.parcels}/>
}
