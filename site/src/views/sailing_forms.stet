// The forms that record a sailing, and that cancel one.
import ../rules/contract { Shipment }
import ../rules/issue { Issue, Voyage }
import ../rules/typed
import ../rules/words
import ../state/commands
import ./form_dialog { FormDialog }

pub view SailingForm(id: Int, shipment: Shipment, on.close) {
  var opened_with = shipment
  var vessel = ""
  var bill = ""
  var day = ""

  fn sail() {
    voyage = Voyage {
      vessel: typed.required(@vessel, "Vessel"),
      bill: typed.required(@bill, "Bill of lading number"),
    }

    commands.sail(id, @opened_with, voyage, typed.date(@day, "The day it left"))
  }

  <FormDialog
    title="Mark S-{id} as sailed"
    accept="Issue the packing list"
    is_changed={not (@vessel.is_empty() and @bill.is_empty() and @day.is_empty())}
    save={() => sail()}
    on.close={on.close()}
  >
    <p>
      "The day it left becomes its shipping date, which is now {words.date(shipment.ships_on)}. "
      "Its bags are then locked, and its packing list stays as it's issued."
    </p>
    <div class="fields">
      <label>"Vessel" <input value={edit @vessel}/></label>
      <label>"Bill of lading number" <input value={edit @bill}/></label>
      <label>"Day it left" <input type="date" value={edit @day}/></label>
    </div>
  </FormDialog>
}

pub view CancellationForm(issue: Issue, on.close) {
  var opened_with = issue
  var reason = ""

  <FormDialog
    title="Cancel the sailing of S-{issue.id}"
    accept="Cancel the sailing"
    decline="Close"
    is_changed={not @reason.is_empty()}
    save={() => commands.cancel_sailing(@opened_with, typed.required(@reason, "Reason"))}
    on.close={on.close()}
  >
    <p>
      "It goes back to the outline, unlocked. Issue {issue.number} of its packing list stays under "
      "Sailed, marked “Cancelled” with today's date and your reason."
    </p>
    <label>"Reason" <input value={edit @reason}/></label>
  </FormDialog>
}
