// A delivery's readings and certificates, and where each of its bags is.
import icons { Icon }
import time { Date }
import widgets/dialog
import ../rules/delivery { Certificate, Measure }
import ../rules/outline { Line }
import ../rules/parcel { Parcel, parts_of }
import ../rules/spelling { looks_blank }
import ../rules/words
import ../state/commands
import ../state/navigation
import ../state/office
import ./dialogs
import ./flag_alert { FlagAlert }
import ./spoilers_panel { Faults }

pub view ParcelDetails(part: Parcel, line: Line) {
  given = part.delivery

  <header>
    <hgroup>
      <h2>{line.title}</h2>
      <p>
        "{given.district} district · Waybill {given.waybill} · Received {words.date(given.received)}"
      </p>
    </hgroup>
    <div class="row">
      if line.sailed_in is none {
        <button on.click={dialogs.open(:move(part.id, part.place))}>
          <Icon name={icons.split}/>"Move or split"
        </button>
      }
      <button on.click={dialogs.open(:edit_delivery(part.id))}>
        <Icon name={icons.pencil}/>"Edit"
      </button>
      <button
        class="ghost icon"
        aria-label="Delete delivery"
        data-tip="Delete delivery"
        on.click={ask_to_delete(part.id, given.bags)}
      >
        <Icon name={icons.trash_2}/>
      </button>
    </div>
  </header>
  if line.sailed_in is none and line.blamed.first() is some(spoiler) {
    <div class="alert danger">
      <div>
        <strong>"These bags spoil their shipment's contract."</strong>
        <Faults spoiler={spoiler} ships_on={line.day}/>
      </div>
    </div>
  }
  for issue in office.book.issues key (issue.id, issue.number) {
    if issue.cargo.any(sent => sent.id == part.id) { <FlagAlert issue={issue}/> }
  }
  <Whereabouts part={part}/>
  <section>
    <h3>"Readings"</h3>
    <dl class="facts">
      for measure in Measure.all {
        <div>
          <dt>{measure.label}</dt>
          <dd class.warning={not given.readings.has(measure)}>{words.reading(given, measure)}</dd>
        </div>
      }
    </dl>
  </section>
  <section>
    <h3>"Certificates on {words.date(line.day)}"</h3>
    if given.certificates.is_empty() { <p class="muted">"This delivery came with none."</p> }
    <ul class="list certificates">
      for at, held in given.certificates key at { <CertificateRow held={held} day={line.day}/> }
    </ul>
  </section>
}

action ask_to_delete(id: Int, bags: Int) {
  skip if running

  office.book.refuse_if_bags_sailed(id) catch refusal { return commands.complain(refusal) }
  detail = "That takes {words.bags(bags)} out of the book, wherever they are."
  if await dialog.confirm(
    "Delete {words.delivery_code(id)}?",
    detail,
    accept: "Delete",
    is_destructive: true,
  ) {
    office.change(book => book.remove_delivery(id)) catch refusal { commands.complain(refusal) }
  }
}

view Whereabouts(part: Parcel) {
  live parts = parts_of(office.book, part.id)

  <section>
    <h3>"Where its bags are"<small>{words.amount(@parts)}</small></h3>
    <ul class="list whereabouts">
      for other in @parts key other.place {
        <li>
          <div>
            if other.place == part.place {
              <strong>{words.whereabouts(office.book, other.place)}</strong>
            } else {
              <button class="link" on.click={navigation.select(:parcel(other.id, other.place))}>
                {words.whereabouts(office.book, other.place)}
              </button>
            }
            <small>"Numbered {words.bag_numbers(other.ranges)}"</small>
          </div>
          <span class="number">{words.amount([other])}</span>
        </li>
      }
    </ul>
  </section>
}

view CertificateRow(held: Certificate, day: Date) {
  <li>
    <div>
      "{held.scheme.label} {held.number}"
      <small>"{words.date(held.valid_from)} to {words.date(held.valid_until)}"</small>
    </div>
    if held.covers(day) {
      <span class="badge success">"Valid"</span>
    } else if looks_blank(held.number) {
      <span class="badge danger">"No number"</span>
    } else {
      <span class="badge danger">
        if day < held.valid_from { "Not yet valid" } else { "Expired" }
      </span>
    }
  </li>
}
