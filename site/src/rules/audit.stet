// Finds what no form would have taken, in a book that came from a file.
//
// These rules aren't on the saved types. The page used to restore such files, and a book that was
// saved from one has to go on opening, so that the clerk can correct it.
import json { Json }
import unicode
import ./book { Book, has_distinct_waybills, has_same_bags, has_waybill }
import ./contract { Limit, Shipment }
import ./delivery { BagCount, Delivery, Figure, Measure, Scheme, Tenths, is_likely_weight }
import ./issue_audit { first_flawed_issue }
import ./parcel { is_aboard }
import ./sailing_specs { is_as_listed, is_stowed_as_listed }
import ./spelling { key_of, looks_blank }

// With a space at its end, a waybill could pass for a new one. A bag weighs from 50 to 75 kg.
pub spec fn is_sound_delivery(given: Delivery) -> Bool {
  not (looks_blank(given.waybill) or looks_blank(given.society) or looks_blank(given.district))
    and unicode.trim(given.waybill) == given.waybill
    and given.bags * 500 <= given.weight.units <= given.bags * 750
    and (every measure, figure in given.readings.taken { is_possible(measure, figure) })
    and every held in given.certificates {
      not looks_blank(held.number) and held.valid_from <= held.valid_until
    }
}

pub spec fn is_sound_shipment(given: Shipment) -> Bool {
  not (looks_blank(given.buyer) or looks_blank(given.reference) or looks_blank(given.destination))
    and every limit, most in given.contract.limits { is_possible(limit.measure, most) }
}

// Every measure but the bean count is a percentage.
pub spec fn is_possible(measure: Measure, figure: Figure) -> Bool {
  measure == :bean_count or figure <= 100.0
}

pub spec fn is_sound(book: Book) -> Bool {
  has_distinct_waybills(book)
    and (every _, held in book.holdings { is_sound_delivery(held.delivery) })
    and every _, shipment in book.shipments { is_sound_shipment(shipment) }
}

// Each regrouping claims both of these, so none can break the forms' rules.
pub proof fn regrouping_keeps_a_book_sound(before: Book, after: Book) {
  require has_same_bags(before, after), identical(after.shipments, before.shipments)
  claim if is_sound(before) { is_sound(after) }
}

// `blank` has the field's name.
pub type Slip =
  | blank(Text)
  | padded_waybill
  | same_waybill_as(Int)
  | unlikely_weight
  | impossible_reading(Measure, Figure)
  | impossible_limit(Limit, Figure)
  | unnumbered(Scheme)
  | ends_before_start(Scheme)
  | out_of_turn
  | issued_before_sailing
  | unmet_contract
  | false_claim

pub type Flaw =
  | delivery(Int, Slip)
  | shipment(Int, Slip)
  | issue(shipment: Int, number: Int, slip: Slip)
  | unlike_its_list(shipment: Int)

pub type BadBackup = unreadable | flawed(Flaw)

pub fn read_backup(text: Str) -> Book {
  claim if succeeds { is_sound(result) }
  claim if succeeds {
    every issue in result.issues {
      if issue.stands() {
        is_as_listed(result, issue) and is_stowed_as_listed(result, issue)
      }
    }
  }

  // No spec says which issued lists are accepted, so this leaves them to `first_flawed_issue`.
  claim if json.try_decode<Book>(text) is some(saved)
      and is_sound(saved)
      and first_flawed_issue(saved) is none {
    succeeds and identical(result, saved)
  } else {
    fails
  }

  restored = json.try_decode<Book>(text) else fail why_unreadable(text)
  if first_flaw(restored) is some(flaw) { fail BadBackup.flawed(flaw) }
  restored
}

// A book can't even be read with a weight that's far out, such as 50.1 kg for 80 bags. These read
// just a backup's weights, so that the clerk is still given the range.
data Weighing { bags: BagCount, weight: Tenths }
data WeighedHolding { delivery: Weighing }
data WeighedBook is Json { holdings: Map<Int, WeighedHolding> }

fn why_unreadable(text: Str) -> BadBackup {
  weighed = json.try_decode<WeighedBook>(text) else return :unreadable
  for id, held in weighed.holdings {
    if not is_likely_weight(held.delivery.bags, held.delivery.weight) {
      return :flawed(:delivery(id, :unlikely_weight))
    }
  }

  :unreadable
}

pub fn first_flaw(book: Book) -> Flaw? {
  claim (result is none) == (is_sound(book) and first_flawed_issue(book) is none)

  for id, held in book.holdings {
    if slip_in_delivery(held.delivery) is some(slip) { return :delivery(id, slip) }
  }

  for id, shipment in book.shipments {
    if slip_in_shipment(shipment) is some(slip) { return :shipment(id, slip) }
  }

  if repeated_waybill(book) is some(flaw) { return flaw }
  first_flawed_issue(book)
}

pub spec fn has_no_mistake_aboard(book: Book, id: Int) -> Bool {
  (if book.shipments.get(id) is some(shipment) { is_sound_shipment(shipment) })
    and every number, held in book.holdings {
      if is_aboard(book, held, id) {
        is_sound_delivery(held.delivery) and every other_number, other in book.holdings {
          other_number == number or not has_waybill(other, held.delivery.waybill)
        }
      }
    }
}

// A mistake in the shipment or in any of its deliveries, whatever others the book has.
pub fn first_flaw_aboard(book: Book, id: Int) -> Flaw? {
  claim (result is none) == has_no_mistake_aboard(book, id)

  if book.shipments.get(id) is some(shipment) and slip_in_shipment(shipment) is some(slip) {
    return :shipment(id, slip)
  }

  for number, held in book.holdings {
    if not held.runs.any(run => book.shipment_at(run.place) == id) { continue }
    if slip_in_delivery(held.delivery) is some(slip) { return :delivery(number, slip) }
    if book.with_waybill(held.delivery.waybill, besides: number) is some(other) {
      return :delivery(number, :same_waybill_as(other))
    }
  }

  none
}

pub fn slip_in_delivery(given: Delivery) -> Slip? {
  claim (result is none) == is_sound_delivery(given)

  if looks_blank(given.waybill) { return :blank("waybill") }
  if looks_blank(given.society) { return :blank("society") }
  if looks_blank(given.district) { return :blank("district") }
  if unicode.trim(given.waybill) != given.waybill { return :padded_waybill }
  if not is_likely_weight(given.bags, given.weight) { return :unlikely_weight }
  for measure, figure in given.readings.taken {
    if figure.units > measure.most * 10 { return :impossible_reading(measure, figure) }
  }

  for held in given.certificates {
    if looks_blank(held.number) { return :unnumbered(held.scheme) }
    if held.valid_until < held.valid_from { return :ends_before_start(held.scheme) }
  }

  none
}

pub fn slip_in_shipment(given: Shipment) -> Slip? {
  claim (result is none) == is_sound_shipment(given)

  if looks_blank(given.buyer) { return :blank("buyer") }
  if looks_blank(given.reference) { return :blank("contract number") }
  if looks_blank(given.destination) { return :blank("destination") }
  for limit, most in given.contract.limits {
    if most.units > limit.measure.most * 10 { return :impossible_limit(limit, most) }
  }

  none
}

fn repeated_waybill(book: Book) -> Flaw? {
  claim (result is none) == has_distinct_waybills(book)

  var seen = Map<Text, Int>()
  for id, held in book.holdings {
    invariant every spelling, earlier in seen {
      not _rest.has(earlier)
        and book.holdings.get(earlier) is some(other)
        and key_of(other.delivery.waybill) == spelling
    }

    invariant every earlier, other in book.holdings {
      _rest.has(earlier) or seen.get(key_of(other.delivery.waybill)) == earlier
    }

    waybill = key_of(held.delivery.waybill)
    if seen.get(waybill) is some(first) { return :delivery(id, :same_waybill_as(first)) }
    seen[waybill] = id
  }

  none
}
