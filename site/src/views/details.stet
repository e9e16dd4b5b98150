// All about the selected line.
import ../rules/outline { Line }
import ../rules/words
import ../state/navigation
import ../state/office
import ./claims_panel { Sacks }
import ./lot_details { LotDetails }
import ./parcel_details { ParcelDetails }
import ./shipment_details { ShipmentDetails }

pub view Details() {
  line = navigation.selected

  <article class="details" aria-label="Details" tabindex="-1" key={line.node.id()}>
    match line.node {
      :shipment(id) => if office.book.shipments.get(id) is some(shipment) {
        <ShipmentDetails id={id} shipment={shipment} line={line}/>
      }
      :lot(id) => <LotDetails id={id} line={line}/>
      :parcel(_, _) => if line.parcels.first() is some(part) {
        <ParcelDetails part={part} line={line}/>
      }
      :waiting => <StoreDetails
        line={line}
        about="These lots are packed, and wait for a shipment. Swaps leave them whole."
      />
      :stock => <StoreDetails
        line={line}
        about="These bags are in no lot. Swaps are drawn from them."
      />
    }
  </article>
}

view StoreDetails(line: Line, about: Str) {
  <header>
    <hgroup><h2>{line.title}</h2><p>{words.amount(line.parcels)}</p></hgroup>
  </header>
  if line.parcels.is_empty() {
    <p class="empty">"There are no bags here."</p>
  } else {
    <section><p>{about}</p><Sacks parcels={line.parcels} flagged={[]}/></section>
  }
}
