import widgets/dialog
import widgets/shortcuts { KeyCaps }
import ../rules/claims { Grade }

pub view HelpDialog(on.close) {
  <dialog.Dialog aria-label="How it works" class="topics" on.close={on.close()}>
    <h2 tabindex="-1" autofocus>"How it works"</h2>
    <h3>"Grouping"</h3>
    <p>
      "Drag a delivery into a lot, or a lot into a shipment. A delivery that's dropped on a "
      "shipment starts a new lot. To move only some bags, select their line and press “Move or split”. "
      <KeyCaps keys="mod+z"/> " undoes a change, and " <KeyCaps keys="mod+shift+z"/> " redoes it."
    </p>
    <h3>"Averaged by weight"</h3>
    <p>"Moisture and bean count. Dry cocoa can make up for damp, and large beans for small."</p>
    <h3>"The worst value"</h3>
    <p>
      "Highest moisture, mouldy beans, slaty beans and other defects. The last three set the grade."
    </p>
    <ul>
      for grade in Grade.all {
        <li>
          "{grade.label} allows {grade.mouldy}% mouldy, {grade.slaty}% slaty and {grade.other_defects}% other."
        </li>
      }
    </ul>
    <h3>"True of every bag, or lost"</h3>
    <p>
      "District, region and certificates: Fairtrade (FT), Rainforest Alliance (RA) and Organic (ORG). "
      "A certificate is judged on the shipping date, or on today's for bags in no shipment."
    </p>
    <h3>"Received in time"</h3>
    <p>"Cocoa that's received after the shipping date breaks every contract."</p>
    <h3>"Missing readings"</h3>
    <p>
      "A reading that hasn't been taken never passes. Edit the delivery to enter it. "
      "A moisture or bean count of 0 counts as not taken."
    </p>
    <h3>"Containers and seals"</h3>
    <p>
      "Select a lot and press “Container and seal”. The packing list has both, with each lot's totals."
    </p>
    <h3>"Sailing"</h3>
    <p>
      "“Mark as sailed” issues a shipment's packing list and locks its bags. Find it again under "
      "Sailed, where a mistaken sailing can be cancelled."
    </p>
    <footer><button on.click={on.close()}>"Close"</button></footer>
  </dialog.Dialog>
}
