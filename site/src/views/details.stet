// All about the selected line.
import ../office
import ../rules/outline { Line }
import ../rules/words
import ./claims_panel { ClaimsPanel, Sacks }
import ./marks { QualityFacts }
import ./parcel_details { ParcelDetails }
import ./shipment_details { ShipmentDetails }

pub view Details() {
  line = office.selected

  <article class="details" aria-label="Details" tabindex="-1" key={line.node.id()}>
    match line.node {
      :shipment(id) => if office.book.shipments.get(id) is some(shipment) {
        <ShipmentDetails shipment={shipment} line={line}/>
      }
      :lot(_) => <LotDetails line={line}/>
      :parcel(_, _) => if line.parcels.first() is some(part) {
        <ParcelDetails part={part} line={line}/>
      }
      :waiting => <StoreDetails
        line={line}
        about="These lots are packed, and wait for a shipment. Swaps leave them whole."
      />
      :stock => <StoreDetails
        line={line}
        about="These bags are in no lot. Swaps are drawn from them."
      />
    }
  </article>
}

view LotDetails(line: Line) {
  <header>
    <hgroup><h2>{line.title}</h2><p>{words.amount(line.parcels)}</p></hgroup>
  </header>
  <ClaimsPanel line={line}/>
  if not line.parcels.is_empty() {
    <section><h3>"Quality of the lot"</h3><QualityFacts parcels={line.parcels}/></section>
  }
}

view StoreDetails(line: Line, about: Str) {
  <header>
    <hgroup><h2>{line.title}</h2><p>{words.amount(line.parcels)}</p></hgroup>
  </header>
  if line.parcels.is_empty() {
    <p class="empty">"There are no bags here."</p>
  } else {
    <section><p>{about}</p><Sacks parcels={line.parcels} flagged={[]}/></section>
  }
}
