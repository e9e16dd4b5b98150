// What has been corrected since a list was issued, and whether the buyer should be warned.
import fields
import ./book { Book }
import ./claims { Claim, is_true_of_every_bag }
import ./delivery { Delivery, Measure, Scheme }
import ./findings { Finding, findings_of }
import ./issue { Issue }
import ./parcel { cargo_of }
import ./review { is_ready, meets_contract }
import ./words

// The facts of a delivery that can still change after its bags have sailed.
type Fact = society | district | received | reading(Measure) | certificates(Scheme)

spec fn has_changed(fact: Fact, was: Delivery, now: Delivery) -> Bool {
  match fact {
    :society => was.society != now.society
    :district => was.district != now.district
    :received => was.received != now.received
    :reading(measure) => was.readings.get(measure) != now.readings.get(measure)
    :certificates(scheme) => any held in was.certificates + now.certificates {
      held.scheme == scheme and was.certificates.has(held) != now.certificates.has(held)
    }
  }
}

fn changed_facts(was: Delivery, now: Delivery) -> List<Fact> {
  claim every fact: Fact { result.has(fact) == has_changed(fact, was, now) }

  var facts = List<Fact>()
  if was.society != now.society { facts.push(:society) }
  if was.district != now.district { facts.push(:district) }
  if was.received != now.received { facts.push(:received) }
  for measure in Measure.all {
    if was.readings.get(measure) != now.readings.get(measure) { facts.push(:reading(measure)) }
  }

  for scheme in Scheme.all {
    if has_another(was, now, scheme) or has_another(now, was, scheme) {
      facts.push(:certificates(scheme))
    }
  }

  facts
}

// Whether it has a certificate of this scheme that the other lacks. Their order means nothing.
fn has_another(given: Delivery, other: Delivery, scheme: Scheme) -> Bool {
  given.certificates.any(held => held.scheme == scheme and not other.certificates.has(held))
}

fn Fact.label(self) -> Text {
  match self {
    :society => "Society"
    :district => "District"
    :received => "Received"
    :reading(measure) => measure.label
    :certificates(scheme) => "{scheme.label} certificate"
  }
}

fn Fact.value_in(self, given: Delivery) -> Text {
  match self {
    :society => given.society
    :district => given.district
    :received => words.date(given.received)
    :reading(measure) => words.reading(given, measure)
    :certificates(scheme) => {
      held = given.certificates
        .filter(it => it.scheme == scheme)
        .map(it => "{it.number}, {words.date(it.valid_from)} to {words.date(it.valid_until)}")
      if held.is_empty() { "none" } else { held.join("; ") }
    }
  }
}

pub data Correction { delivery: Text, fact: Text, issued: Text, now: Text }

pub Correction is fields.Fields

// Each changed fact comes once, even if its delivery is in several lots.
pub fn corrections_to(book: Book, issue: Issue) -> List<Correction> {
  if not issue.stands() { return [] }
  var found = List<Correction>()
  for id, was in Map.of(issue.cargo, part => (part.id, part.delivery)) {
    held = book.holdings.get(id) else continue
    for fact in changed_facts(was, held.delivery) {
      found.push(Correction {
        delivery: words.delivery_code(id),
        fact: fact.label(),
        issued: fact.value_in(was),
        now: fact.value_in(held.delivery),
      })
    }
  }

  found
}

// The terms and the printed claims that would fail, on the deliveries as they are now.
pub data Flag { terms: List<Finding>, claims: List<Claim> }

pub fn flag_on(book: Book, issue: Issue) -> Flag? {
  // A buyer is warned just when the book's bags no longer meet the contract, or bear out the list.
  claim if cargo_of(book, issue.id) returns now {
    (result is not none)
      == (issue.stands()
        and not (meets_contract(issue.shipment, now) and every said in issue.claims {
          is_true_of_every_bag(said, now, issue.shipment.ships_on)
        }))
  }

  if not issue.stands() { return none }
  (shipment, cargo) = (issue.shipment, cargo_of(book, issue.id))
  lost = issue.claims.filter(said => not said.survives(cargo, shipment.ships_on))
  if lost.is_empty() and is_ready(shipment, cargo) { return none }
  Flag { terms: findings_of(shipment, cargo).filter(it => it.verdict != :met), claims: lost }
}

pub fn Flag.names(self) -> Text {
  (@terms.map(it => it.term) + @claims.map(said => words.claim_name(said))).join(", ")
}
