// Offers to fill a short shipment from stock.
import icons { Icon }
import ../rules/claims { lost_by_adding }
import ../rules/filling { plan_filling }
import ../rules/outline { Line }
import ../rules/parcel { total_bags }
import ../rules/words
import ../state/commands
import ../state/office
import ./marks { Losses }

pub view FillingCard(id: Int, line: Line, wanted: Int) {
  live picked = plan_filling(office.book, id)

  <div class="plan filling">
    <div>
      <strong>"This shipment is {words.bags(wanted)} short."</strong>
      <p>
        if @picked.is_empty() {
          "No stock that suits its contract was found."
        } else {
          "Stock can supply {words.bags(total_bags(@picked))}, from {words.delivery_codes(@picked)}."
        }
      </p>
      <Losses lost={lost_by_adding(line.parcels, @picked, line.day)}/>
    </div>
    if not @picked.is_empty() {
      <button class="primary" on.click={commands.make_lot(id, @picked)}>
        <Icon name={icons.layers}/>"Add them as a lot"
      </button>
    }
  </div>
}
