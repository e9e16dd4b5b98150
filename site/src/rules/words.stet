// How the page words its names, figures and findings.
import time { Date }
import zone
import ./audit { BadBackup, Flaw, Slip }
import ./book { Book, Refusal }
import ./claims { Claim }
import ./contract { Shipment }
import ./delivery { Delivery, Measure, heaviest_bag, lightest_bag }
import ./findings { term_name }
import ./holding { BagRange, Place }
import ./issue { Cancellation }
import ./parcel { Parcel, total_bags, total_weight }
import ./review { Status, Term }
import ./spelling { looks_blank }
import ./swaps { Swap }
import ./typed { Mistake }

pub fn delivery_code(id: Int) -> Text { "D-{id.zero_pad(2)}" }

pub fn delivery_name(part: Parcel) -> Text { "{delivery_code(part.id)} {part.delivery.society}" }

pub fn shipment_name(id: Int, shipment: Shipment) -> Text { "S-{id} {shipment.buyer}" }

pub fn place(at: Place) -> Text {
  match at {
    :stock => "Unassigned stock"
    :lot(id) => "Lot {id}"
  }
}

pub fn whereabouts(book: Book, at: Place) -> Text {
  if book.sailed_from(at) is some(id) { "Sailed in S-{id}" } else { place(at) }
}

pub fn bags(count: Int) -> Text { count.with_noun("bag", "bags") }

pub fn or_dash(text: Str) -> Text {
  if looks_blank(text) { "—" } else { text }
}

// The month is named, so that a buyer abroad can't take it for the day.
pub fn date(day: Date) -> Text { zone.format("%-d %b %Y", day.start_of_day()) }

pub fn claim_name(said: Claim) -> Text {
  match said {
    :district(name) => "{name} district"
    :region(region) => "{region.label} region"
    :grade(:one) => "Grade I"
    :grade(:two) => "Grade II or better"
    :certified(scheme) => "{scheme.label} certified"
  }
}

pub fn claim_names(listed: [Claim]) -> Text { listed.map(said => claim_name(said)).join(", ") }

pub fn term_names(terms: [Term]) -> Text { terms.map(term => term_name(term)).join(", ") }

pub fn cancellation(mark: Cancellation) -> Text { "Cancelled on {date(mark.day)}: {mark.reason}" }

pub fn status(found: Status) -> Text {
  match found {
    :ready => "Meets contract"
    :spoiled => "Breaks contract"
    :untested => "Reading missing"
    :short(count) => "{bags(count)} short"
    :over(count) => "{bags(count)} over"
  }
}

pub fn kilograms(tenths: Int) -> Text { "{(tenths / 10).with_commas()}.{tenths % 10} kg" }

pub fn amount(parcels: [Parcel]) -> Text {
  "{bags(total_bags(parcels))} · {kilograms(total_weight(parcels))}"
}

pub fn reading(delivery: Delivery, measure: Measure) -> Text {
  if delivery.readings.get(measure) is some(figure) { "{figure}{measure.unit}" } else { "missing" }
}

pub fn bag_numbers(ranges: [BagRange]) -> Text {
  ranges
    .map(it => if it.first == it.last { "{it.first}" } else { "{it.first}–{it.last}" })
    .join(", ")
}

// Names each delivery once, though it may be in several lots, and counts those past the fourth.
pub fn delivery_codes(parcels: [Parcel]) -> Text {
  var codes = List<Text>()
  for id in Set.of(parcels.map(part => part.id)) { codes.push(delivery_code(id)) }
  if codes.size <= 4 {
    codes.join(", ")
  } else {
    "{codes[..4].join(", ")} and {codes.size - 4} more"
  }
}

// Does the work. If that fails, this says what's wrong with the entry, or why the book refused it.
pub fn problem_with(work: fn() fails Mistake | Refusal) -> Text? {
  work() catch failure {
    return match failure {
      Mistake(mistake) => mistake.message
      Refusal(reason) => refusal(reason)
    }
  }

  none
}

pub fn refusal(reason: Refusal) -> Text {
  match reason {
    :gone => "That's no longer in the book. It may have been changed in another tab."
    :harmful_swap => "That swap would now break a term of the contract."
    :changed => "Another tab has changed this since you opened it. Cancel, and open it again."
    :into_sample =>
      "The book is now the sample, which takes nothing new. Start your own from Files."
    :same_place => "Those bags are there already."
    :too_few_bags => "There aren't that many bags there."
    :waybill_taken(waybill) => "Waybill {waybill} is already in the book."
    :count_of_split_delivery =>
      "This delivery is split. Bring its bags together before you change their count."
    :sailed(id) => "S-{id} has sailed, so it can't change, and no bag or lot can leave or join it."
    :sailed_bags(id) => "Bags of this delivery have sailed in S-{id}. "
      + "It can't be deleted, and its waybill, count and weight can't change."
    :after_today => "The day it left can't be after today."
    :flawed(found) => "{flaw(found)} Correct that before the shipment sails."
    :unmet(terms) => "On that day, these terms of the contract aren't met: {term_names(terms)}."
    :not_saved => "That change couldn't be saved, so it wasn't made. "
      + "The browser's storage may be full, or this tab may need a reload."
    :unreadable => "That change couldn't be saved, so it wasn't made. "
      + "The saved book can't be read. Download a backup of this one from Files, and restore it."
  }
}

pub fn bad_backup(reason: BadBackup) -> Text {
  match reason {
    :unreadable => "That file isn't a backup from this page, or it's damaged."
    :flawed(found) => "That backup wasn't restored. {flaw(found)}"
  }
}

pub fn flaw(found: Flaw) -> Text {
  match found {
    :delivery(id, made) => "{delivery_code(id)} has {slip(made)}."
    :shipment(id, made) => "S-{id} has {slip(made)}."
    :issue(id, number, made) => "Issue {number} of S-{id}'s packing list has {slip(made)}."
    :unlike_its_list(id) =>
      "S-{id} has sailed, but its bags or details differ from its packing list."
  }
}

fn slip(made: Slip) -> Text {
  match made {
    :blank(field) => "no {field}"
    :padded_waybill => "a space before or after its waybill"
    :same_waybill_as(id) => "the same waybill as {delivery_code(id)}"
    :unlikely_weight => "bags that don't average from {lightest_bag} to {heaviest_bag} kg"
    :impossible_reading(measure, figure) =>
      "a reading of {figure}{measure.unit} for {measure.label.lower_ascii()}"
    :impossible_limit(limit, most) =>
      "a limit of {most}{limit.measure.unit} on {limit.label.lower_ascii()}"
    :unnumbered(scheme) => "no number on its {scheme.label} certificate"
    :ends_before_start(scheme) => "an end before the start on its {scheme.label} certificate"
    :out_of_turn => "the wrong number, or follows one that isn't cancelled"
    :issued_before_sailing => "a shipping date after its date of issue"
    :unmet_contract => "a cargo that doesn't meet its contract"
    :false_claim => "a claim that isn't true of every bag"
  }
}

pub fn swap(trade: Swap) -> Text {
  "{bags(trade.bags)} of {delivery_code(trade.outgoing)} for {delivery_code(trade.incoming)}"
}
