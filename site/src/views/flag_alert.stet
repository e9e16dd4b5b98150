// Says what a sailed shipment would now fail, if anything, so that its buyer can be warned.
import ../rules/corrections { flag_on }
import ../rules/issue { Issue }
import ../rules/words
import ../state/office

pub view FlagAlert(issue: Issue) {
  flag = flag_on(office.book, issue) else return

  <div class="alert danger flag">
    <div>
      <strong>"Warn the buyer of {words.shipment_name(issue.id, issue.shipment)}."</strong>
      " It has sailed, and fails on the corrected facts."
      <ul>
        for failed in flag.terms key failed.position {
          <li>"{failed.term} would be {failed.found}. The contract's term is: {failed.wanted}."</li>
        }
        for said in flag.claims key said {
          <li>"“{words.claim_name(said)}” is on the list, but isn't true of every bag."</li>
        }
      </ul>
    </div>
  </div>
}
