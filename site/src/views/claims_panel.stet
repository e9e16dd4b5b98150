// A picture of a group's bags, and the claims that it keeps or loses.
import icons { Icon }
import ../rules/claims { Claim, candidates }
import ../rules/outline { Line }
import ../rules/parcel { Parcel, total_bags }
import ../rules/words
import ../state/navigation

// Past this many, one sack in the picture stands for several bags.
const most_sacks = 600

pub view ClaimsPanel(line: Line) {
  var pressed: Claim? = none

  // A claim that no bag could make isn't worth a card.
  live listed =
    candidates(line.parcels, line.day).filter(it => it.qualifying_bags(line.parcels, line.day) > 0)
  live spotlight: Claim? = @listed.first_where(it => it == @pressed)
  live flagged = if @spotlight is some(said) {
    said.lost_by(line.parcels, line.day)
  } else {
    line.blamed.map(it => it.parcel)
  }

  if line.parcels.is_empty() {
    <p class="empty">"There are no bags here yet, so nothing can be claimed."</p>
    return
  }
  <section>
    <h3>"Which claims survive"<small>"as of {words.date(line.day)}"</small></h3>
    <Sacks parcels={line.parcels} flagged={@flagged}/>
    <p class="caption" role="status">{caption(@spotlight, total_bags(@flagged))}</p>
    <div class="claims">
      for said in @listed key said {
        <ClaimCard
          said={said}
          line={line}
          aria-pressed={said == @spotlight}
          on.click={@pressed = if said == @spotlight { none } else { said }}
        />
      }
    </div>
  </section>
}

fn caption(spotlight: Claim?, count: Int) -> Text {
  match spotlight {
    some(said) if count == 0 => "Every bag qualifies for “{words.claim_name(said)}”."
    some(said) => "In red: {words.bags(count)} that can't be sold as “{words.claim_name(said)}”."
    none if count == 0 => "Press a claim to see which bags lose it."
    none =>
      "In red: {words.bags(count)} spoiling the contract. Press a claim to see which bags lose it."
  }
}

view ClaimCard(said: Claim, line: Line, ...button) {
  holds = said.survives(line.parcels, line.day)

  <button class="plain claim" class.holds={holds} ...>
    <Icon name={if holds { icons.badge_check } else { icons.circle_slash }}/>
    <strong>{words.claim_name(said)}</strong>
    <small>
      if holds {
        "True of every bag"
      } else {
        "Lost to"
        // Each word has a span, so that a code isn't broken at its hyphen.
        codes = words.delivery_codes(said.lost_by(line.parcels, line.day))
        for at, word in codes.words().list() key at { " " <span>{word}</span> }
      }
    </small>
  </button>
}

pub view Sacks(parcels: [Parcel], flagged: [Parcel]) {
  scale = max(1, total_bags(parcels).ceil_div(most_sacks))

  <div class="floor">
    for part in parcels key part.key() {
      count = Int(part.bags).ceil_div(scale)
      code = words.delivery_code(part.id)
      <button
        class="plain pile"
        class.flagged={flagged.has(part)}
        aria-label="{code}, {words.bags(part.bags)} in {words.place(part.place)}"
        data-tip="{part.delivery.society}, {words.bags(part.bags)} in {words.place(part.place)}"
        on.click={navigation.select(:parcel(part.id, part.place))}
      >
        <span class="sacks" style.width="{count.ceil_div(10)}em">
          for at in 0..count key at { <i></i> }
        </span>
        <small>{code}</small>
      </button>
    }
  </div>
  if scale > 1 {
    <p class="caption">"Each sack stands for up to {scale} bags."</p>
  }
}
