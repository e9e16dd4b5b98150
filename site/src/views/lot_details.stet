import icons { Icon }
import widgets/menus
import ../office
import ../rules/outline { Line }
import ../rules/words
import ./claims_panel { ClaimsPanel }
import ./marks { QualityFacts }

pub view LotDetails(id: Int, line: Line) {
  <header>
    <hgroup><h2>{line.title}</h2><p>{words.amount(line.parcels)}</p></hgroup>
    <div class="row">
      <menus.Menu>
        view label() { <Icon name={icons.ship}/>"Move lot" }
        for target, shipment in office.book.shipments key target {
          if office.book.has_sailed(target) { continue }
          <menus.MenuItem
            disabled={line.parent == some(:shipment(target))}
            on.click={office.regroup(:lot(id, target))}
          >
            {words.shipment_name(target, shipment)}
          </menus.MenuItem>
        }
        <menus.MenuItem
          disabled={line.parent == some(:waiting)}
          on.click={office.regroup(:lot(id, none))}
        >
          "No shipment"
        </menus.MenuItem>
      </menus.Menu>
      <button on.click={office.regroup(:break_up(id))}>
        <Icon name={icons.ungroup}/>"Break up"
      </button>
    </div>
  </header>
  <ClaimsPanel line={line}/>
  if not line.parcels.is_empty() {
    <section><h3>"Quality of the lot"</h3><QualityFacts parcels={line.parcels}/></section>
  }
}
