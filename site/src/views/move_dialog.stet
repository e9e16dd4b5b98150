// Moves some or all of a parcel's bags, and says beforehand which claims that would cost.
import widgets/dialog
import ../rules/outline { Line, node_at, unsailed }
import ../rules/parcel { Parcel }
import ../rules/regrouping { destination_at, loss_from_move }
import ../rules/words
import ../state/commands
import ../state/office

pub view MoveDialog(part: Parcel, on.close) {
  var count = "{part.bags}"
  var target_id = ""
  var problem: Text? = none

  live targets = unsailed(office.lines)
    .filter(line => destination_at(line.node) is not none and line.node != node_at(part.place))
  live target: Line? = office.lines.get(@target_id)

  fn submit() {
    bags = @count.trim().to_int() else 0
    if not (1 <= bags <= part.bags) {
      @problem = "Enter a whole number of bags from 1 to {part.bags}."
    } else if @target is some(line) and destination_at(line.node) is some(to) {
      commands.regroup(:bags(part.id, bags, part.place, to))
      on.close()
    } else {
      @problem = "Choose where the bags go."
    }
  }

  <dialog.Dialog aria-label="Move or split" on.close={on.close()}>
    <form on.submit={submit()} on.input={@problem = none}>
      <hgroup>
        <h2>"Move or split {words.delivery_name(part)}"</h2>
        <p>
          "{words.place(part.place)} has {words.bags(part.bags)} of it. The lowest numbers move first."
        </p>
      </hgroup>
      <label>
        "Bags to move"
        <input inputmode="numeric" value={edit @count} autofocus/>
      </label>
      <label>
        "To"
        <select value={edit @target_id}>
          <option value="">"Choose a place"</option>
          for line in @targets key line.node {
            <option value={line.node.id()}>{option_label(line)}</option>
          }
        </select>
      </label>
      if @target is some(line) and line.node is (:lot(_) | :shipment(_)) {
        <Cost part={part} target={line}/>
      }
      if @problem is some(message) { <p class="alert danger" role="alert">{message}</p> }
      <footer>
        <button type="button" on.click={on.close()}>"Cancel"</button>
        <button class="primary">"Move bags"</button>
      </footer>
    </form>
  </dialog.Dialog>
}

fn option_label(line: Line) -> Text {
  match (line.node, line.parent) {
    (:shipment(_), _) => "A new lot in {line.title}"
    (:waiting, _) => "A new lot without a shipment"
    (_, some(:shipment(id))) => "{line.title} in S-{id}"
    else => line.title
  }
}

view Cost(part: Parcel, target: Line) {
  loss = loss_from_move(office.lines, part, target.node)

  <p class="alert cost" class.warning={not loss.claims.is_empty()} role="status">
    if loss.claims.is_empty() {
      "{loss.title} would lose no claims."
    } else {
      "{loss.title} would lose: {words.claim_names(loss.claims)}."
    }
  </p>
}
