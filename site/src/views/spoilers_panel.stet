// The deliveries that spoil a contract, why they do, and what could take their place.
import icons { Icon }
import time { Date }
import ../rules/findings { explain, term_name }
import ../rules/plans { Plan, plan_swaps }
import ../rules/review { Spoiler, Status }
import ../rules/search_limits { shortlist }
import ../rules/situation { Situation, situation_of }
import ../rules/suggestions { Effect, effect_of, swaps_for }
import ../rules/swaps { Swap }
import ../rules/words
import ../state/commands
import ../state/navigation
import ../state/office
import ./marks { Losses }

const most_offers = 3

pub view SpoilersPanel(id: Int, blamed: [Spoiler]) {
  live situation = situation_of(office.book, id)
  live plan = plan_swaps(office.book, id)

  now = @situation else return
  shortlisted = Set.of(shortlist(now, blamed).map(it => it.parcel.key()))

  <section>
    <h3>"What spoils the contract"</h3>
    if @plan is some(plan) { <PlanCard id={id} plan={plan}/> }
    if shortlisted.size < blamed.size {
      <p class="muted shortened">
        "With so many deliveries, the search for swaps covered only {shortlisted.size.with_commas()} of these {blamed.size.with_commas()}."
      </p>
    }
    for spoiler in blamed key spoiler.parcel.key() {
      is_shortlisted = shortlisted.has(spoiler.parcel.key())
      <SpoilerCard id={id} spoiler={spoiler} now={now} is_shortlisted={is_shortlisted}/>
    }
  </section>
}

view PlanCard(id: Int, plan: Plan) {
  count = plan.swaps.size.with_noun("swap", "swaps")

  <div class="plan">
    <div>
      <strong>"{count} with stock would {promise(plan.outcome)}."</strong>
      <ol>
        for at, swap in plan.swaps key at { <li>{words.swap(swap)}</li> }
      </ol>
      <Losses lost={plan.lost}/>
    </div>
    <button class="primary" on.click={commands.swap(id, plan.swaps)}>
      <Icon name={icons.arrow_left_right}/>"Make {count}"
    </button>
  </div>
}

table promise(outcome: Status) -> Str {
  :ready                => "meet the contract"
  :short(_) or :over(_) => "meet every term but the count"
  :spoiled or :untested => "help, but not meet the contract"
}

view SpoilerCard(id: Int, spoiler: Spoiler, now: Situation, is_shortlisted: Bool) {
  var is_asked = false

  part = spoiler.parcel

  <div class="spoiler">
    <h4>
      <button class="link" on.click={navigation.select(:parcel(part.id, part.place))}>
        {words.delivery_name(part)}
      </button>
      <small>"{words.bags(part.bags)} in {words.place(part.place)}"</small>
    </h4>
    <Faults spoiler={spoiler} ships_on={now.shipment.ships_on}/>
    if is_shortlisted or @is_asked {
      <Offers id={id} spoiler={spoiler} now={now}/>
    } else {
      <p><button class="link" on.click={@is_asked = true}>"Look for swaps"</button></p>
    }
  </div>
}

view Offers(id: Int, spoiler: Spoiler, now: Situation) {
  live offers = swaps_for(now, spoiler)

  if @offers.is_empty() {
    <p class="muted">"No swap that would help by itself was found in the stock."</p>
  }
  for swap in @offers[..min(@offers.size, most_offers)] key swap {
    if effect_of(now, swap) is some(effect) {
      <Offer swap={swap} effect={effect} on.accept={commands.swap(id, [swap])}/>
    }
  }
}

view Offer(swap: Swap, effect: Effect, on.accept) {
  <div class="offer">
    <p>
      <span>"{words.bags(swap.bags)} of {words.delivery_name(effect.offered)}"</span>
      if effect.mended.is_empty() {
        <small class="muted">"Helps, but isn't enough alone"</small>
      } else {
        <small class="success">
          "Mends {effect.mended.map(term => term_name(term)).join(", ")}"
        </small>
      }
      <Losses lost={effect.lost}/>
    </p>
    <button class="small" aria-label="Swap {words.swap(swap)}" on.click={on.accept()}>
      "Swap"
    </button>
  </div>
}

pub view Faults(spoiler: Spoiler, ships_on: Date) {
  <ul class="faults">
    for fault in spoiler.faults key fault {
      <li>{explain(fault, spoiler.parcel.delivery, ships_on)}</li>
    }
  </ul>
}
