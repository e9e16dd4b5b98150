// The small labels that say what can be claimed for a group of bags.
import icons { Icon }
import time { Date }
import ../rules/claims { Claim, Grade, surviving }
import ../rules/contract { Limit }
import ../rules/delivery { Scheme }
import ../rules/findings
import ../rules/parcel { Parcel }
import ../rules/review { Status }
import ../rules/words

pub view StatusBadge(status: Status) {
  <span
    class="badge"
    class.success={status == :ready}
    class.danger={status == :spoiled}
    class.warning={status is not (:ready | :spoiled)}
  >
    <Icon
      name={
        if status == :ready {
          icons.check
        } else if status == :spoiled {
          icons.x
        } else {
          icons.ellipsis
        }
      }
    />
    <span>{words.status(status)}</span>
  </span>
}

pub view QualityFacts(parcels: [Parcel]) {
  <dl class="facts quality">
    for limit in Limit.all {
      <div><dt>{limit.label}</dt><dd>{findings.figure(parcels, limit)}</dd></div>
    }
  </dl>
}

// The narrowest origin that's true of every bag.
pub view OriginMark(parcels: [Parcel], day: Date) {
  match surviving(parcels, day).first() {
    some(:district(name)) => "{name}"
    some(:region(region)) => <i>{region.label}</i>
    else => <span class="muted">"Mixed"</span>
  }
}

pub view GradeMark(parcels: [Parcel], day: Date) {
  match Grade.all.first_where(grade => Claim.grade(grade).survives(parcels, day)) {
    some(:one) => <span class="numeral">"I"</span>
    some(:two) => <span class="numeral">"II"</span>
    none => <span class="muted">"none"</span>
  }
}

// A scheme is struck out if some of the bags have it and others don't.
pub view SchemeMarks(parcels: [Parcel], day: Date) {
  for scheme in Scheme.all {
    said = Claim.certified(scheme)
    if said.survives(parcels, day) {
      <span
        class="mark {scheme.name}"
        role="img"
        aria-label={words.claim_name(said)}
        data-tip="{words.claim_name(said)} on {words.date(day)}"
      >
        {scheme.initials}
      </span>
    } else if said.qualifying_bags(parcels, day) > 0 {
      <s
        class="mark"
        role="img"
        aria-label="{scheme.label} lost"
        data-tip="{scheme.label} is lost, since only {words.bags(said.qualifying_bags(parcels, day))} would qualify"
      >
        {scheme.initials}
      </s>
    } else {
      <span></span>
    }
  }
}

pub view Losses(lost: [Claim]) {
  if not lost.is_empty() {
    <small class="warning">"Loses {words.claim_names(lost)}"</small>
  }
}
