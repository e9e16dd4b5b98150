// The deliveries that spoil a contract, and why.
import time { Date }
import ../office
import ../rules/findings { explain }
import ../rules/outline { Line }
import ../rules/review { Spoiler }
import ../rules/words

pub view SpoilersPanel(line: Line) {
  <section>
    <h3>"What spoils the contract"</h3>
    for spoiler in line.blamed key (spoiler.parcel.id, spoiler.parcel.place) {
      <SpoilerCard spoiler={spoiler} ships_on={line.day}/>
    }
  </section>
}

view SpoilerCard(spoiler: Spoiler, ships_on: Date) {
  part = spoiler.parcel

  <div class="spoiler">
    <h4>
      <button class="link" on.click={office.select(:parcel(part.id, part.place))}>
        {words.delivery_name(part)}
      </button>
      <small>"{words.bags(part.bags)} in {words.place(part.place)}"</small>
    </h4>
    <Faults spoiler={spoiler} ships_on={ships_on}/>
  </div>
}

pub view Faults(spoiler: Spoiler, ships_on: Date) {
  <ul class="faults">
    for fault in spoiler.faults key fault {
      <li>{explain(fault, spoiler.parcel.delivery, ships_on)}</li>
    }
  </ul>
}
