import icons { Icon }
import widgets/menus
import ../rules/outline { Line }
import ../rules/words
import ../state/commands
import ../state/office
import ./claims_panel { ClaimsPanel }
import ./dialogs
import ./marks { QualityFacts }

pub view LotDetails(id: Int, line: Line) {
  stowage = office.book.stowage_of(id)

  <header>
    <hgroup><h2>{line.title}</h2><p>{words.amount(line.parcels)}</p></hgroup>
    <div class="row">
      <button on.click={dialogs.open(:stow(id))}>
        <Icon name={icons.container}/>"Container and seal"
      </button>
      <menus.Menu>
        view label() { <Icon name={icons.ship}/>"Move lot" }
        for target, shipment in office.book.shipments key target {
          if office.book.has_sailed(target) { continue }
          <menus.MenuItem
            disabled={line.parent == some(:shipment(target))}
            on.click={commands.regroup(:lot(id, target))}
          >
            {words.shipment_name(target, shipment)}
          </menus.MenuItem>
        }
        // In a built page, `== some(:waiting)` is true of a shipment too.
        <menus.MenuItem
          disabled={line.parent is some(:waiting)}
          on.click={commands.regroup(:lot(id, none))}
        >
          "No shipment"
        </menus.MenuItem>
      </menus.Menu>
      <button on.click={commands.regroup(:break_up(id))}>
        <Icon name={icons.ungroup}/>"Break up"
      </button>
    </div>
  </header>
  <dl class="facts stowage">
    <div><dt>"Container"</dt><dd>{words.or_dash(stowage.container)}</dd></div>
    <div><dt>"Seal"</dt><dd>{words.or_dash(stowage.seal)}</dd></div>
  </dl>
  <ClaimsPanel line={line}/>
  if not line.parcels.is_empty() {
    <section><h3>"Quality of the lot"</h3><QualityFacts parcels={line.parcels}/></section>
  }
}
