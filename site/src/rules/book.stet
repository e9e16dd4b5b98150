// The office's record of deliveries, lots and shipments, and every way that it can change.
import json { Json }
import time { Date }
import ./audit { Flaw }
import ./contract { Shipment }
import ./delivery { Delivery }
import ./holding { Holding, Place, count_at, place_of_bag }
import ./issue { Cancellation, Issue, Voyage }
import ./review { Term }
import ./sailing_specs { is_as_listed, keeps_every_list, keeps_what_has_sailed }
import ./sailing { is_next_issue, next_issue }
import ./spelling { key_of }
import ./stowage { Stowage, StowageByLot }

pub type Refusal =
  | gone
  | changed
  | same_place
  | too_few_bags
  | waybill_taken(Text)
  | count_of_split_delivery
  | harmful_swap
  | into_sample
  | sailed(shipment: Int)
  | sailed_bags(shipment: Int)
  | after_today
  | flawed(Flaw)
  | unmet(List<Term>)
  | not_saved
  | unreadable

pub data Lot { shipment: Int?, stowage: Stowage = Stowage {} }

// Each kind of thing is numbered from 1, and a deleted one's number isn't used again. Only the last
// two fields have defaults, or any JSON file would read as an empty book. A book that was saved
// before there were such fields is the clerk's own, and has nothing sailed. `issues` is in the
// order of issue.
pub type Book {
  pub readonly holdings: Map<Int, Holding>,
  pub readonly lots: Map<Int, Lot>,
  pub readonly shipments: Map<Int, Shipment>,
  last_delivery: Int,
  last_lot: Int,
  last_shipment: Int,
  pub readonly is_sample: Bool = false,
  pub readonly issues: List<Issue> = [],
}
  // No bag is stranded in a lot that has gone, and no lot in a shipment that has gone.
  claim every _, held in @holdings {
    every run in held.runs {
      if run.place is :lot(id) { @lots.has(id) }
    }
  }
  claim every _, lot in @lots {
    if lot.shipment is some(id) { @shipments.has(id) }
  }
  // Nothing new is written over something older.
  claim every id, _ in @holdings { id <= @last_delivery }
  claim every id, _ in @lots { id <= @last_lot }
  claim every id, _ in @shipments { id <= @last_shipment }
  claim every issue in @issues { issue.id <= @last_shipment }
  // No change, including one that's added later, alters an issued list or what has sailed.
  claim every method { keeps_every_list(old self, self) }
  claim every method { keeps_what_has_sailed(old self, self) }
  claim every method except [sail, cancel_sailing] { identical(@issues, old @issues) }
  // Nor does any but one alter a lot's container or seal, or give a new lot either.
  claim every method except [stow] {
    every id, lot in @lots { lot.stowage == (old self).stowage_of(id) }
  }

pub Book is Json

pub fn Book.new() -> Book {
  Book {
    holdings: Map(),
    lots: Map(),
    shipments: Map(),
    last_delivery: 0,
    last_lot: 0,
    last_shipment: 0,
  }
}

// Says that all of it is invented. Nothing takes this mark off again.
pub fn Book.mark_as_sample(edit self) { @is_sample = true }

// Both books have the same deliveries with the same counts. Since a holding's parts add up to its
// count, no bag has been made or lost between the two. Nor has an invented one become real.
pub spec fn has_same_bags(before: Book, after: Book) -> Bool {
  after.is_sample == before.is_sample and every id: Int {
    after.holdings.get(id)?.delivery == before.holdings.get(id)?.delivery
  }
}

// The delivery's record is as it was, and so is the place of each of its numbered bags.
pub spec fn is_untouched(before: Book, after: Book, id: Int) -> Bool {
  identical(after.holdings.get(id), before.holdings.get(id))
}

pub spec fn has_same_groups(before: Book, after: Book) -> Bool {
  identical(after.lots, before.lots) and identical(after.shipments, before.shipments)
}

// How many of a delivery's bags the book has in a place.
pub spec fn bags_of(book: Book, id: Int, place: Place) -> Int {
  if book.holdings.get(id) is some(held) { count_at(held.runs, place) } else { 0 }
}

// Where the book has this numbered bag of a delivery, or none if there's no such bag.
pub spec fn where_is(book: Book, id: Int, number: Int) -> Place? {
  if book.holdings.get(id) is some(held) { place_of_bag(held.runs, number) } else { none }
}

// The place has as many bags of each delivery as it had, and they have the same numbers.
pub spec fn holds_the_same(before: Book, after: Book, place: Place) -> Bool {
  every id: Int {
    bags_of(after, id, place) == bags_of(before, id, place) and every number: Int {
      (where_is(after, id, number) == place) == (where_is(before, id, number) == place)
    }
  }
}

// The lot is in the same shipment, with the same bags, container and seal.
pub spec fn is_same_lot(before: Book, after: Book, lot: Int) -> Bool {
  after.lots.get(lot) == before.lots.get(lot) and holds_the_same(before, after, :lot(lot))
}

pub fn Book.lots_in(self, shipment: Int?) -> List<Int> {
  claim result.all_distinct(id => id)
  claim every id: Int {
    result.has(id) == (@lots.get(id) is some(lot) and lot.shipment == shipment)
  }

  @lots.keys().filter(id => @lots.get(id) is some(lot) and lot.shipment == shipment)
}

// A lot that isn't in the book has neither number.
pub fn Book.stowage_of(self, lot: Int) -> Stowage { @lots.get(lot)?.stowage else Stowage {} }

pub fn Book.stowage_in(self, shipment: Int) -> StowageByLot {
  claim every id, lot in @lots {
    if lot.shipment == shipment { result.get(id) == lot.stowage }
  }

  Map.of(@lots_in(shipment), lot => (lot, @stowage_of(lot)))
}

pub spec fn has_waybill(held: Holding, waybill: Str) -> Bool {
  key_of(held.delivery.waybill) == key_of(waybill)
}

// A waybill can be entered only once, so that its bags aren't counted twice.
pub spec fn has_distinct_waybills(book: Book) -> Bool {
  every id, held in book.holdings {
    every other_id, other in book.holdings {
      id == other_id or not has_waybill(other, held.delivery.waybill)
    }
  }
}

pub fn Book.receive(edit self, delivery: Delivery) -> Int {
  claim @is_sample == old @is_sample
  claim fails
    == (@is_sample or any _, held in old @holdings { has_waybill(held, delivery.waybill) })
  claim if has_distinct_waybills(old self) { has_distinct_waybills(self) }
  claim if fails { identical(self, old self) }
  claim if succeeds {
    not (old @holdings).has(result)
      and @holdings.size == (old @holdings).size + 1
      and identical(@holdings.get(result)?.delivery, some(delivery))
      and bags_of(self, result, :stock) == delivery.bags
      and every other: Int { other == result or is_untouched(old self, self, other) }
  }

  claim has_same_groups(old self, self)

  if @is_sample { fail Refusal.into_sample }
  if @with_waybill(delivery.waybill) is not none { fail Refusal.waybill_taken(delivery.waybill) }
  @last_delivery += 1
  @holdings[@last_delivery] = Holding(delivery, :stock)
  @last_delivery
}

pub fn Book.with_waybill(self, waybill: Str, besides: Int? = none) -> Int? {
  claim (result is none)
    == every id, held in @holdings { id == besides or not has_waybill(held, waybill) }
  claim if result is some(id) {
    @holdings.get(id) is some(held) and has_waybill(held, waybill)
  }

  wanted = key_of(waybill)
  for id, held in @holdings {
    if id != besides and key_of(held.delivery.waybill) == wanted { return id }
  }

  none
}

pub fn Book.correct(edit self, id: Int, delivery: Delivery) {
  claim if has_distinct_waybills(old self) { has_distinct_waybills(self) }
  claim if fails {
    identical(self, old self)
  } else {
    identical(@holdings.get(id)?.delivery, some(delivery))
  }

  // Unless it's the count that's corrected, every bag stays where it is.
  claim if (old @holdings).get(id) is some(was) and was.delivery.bags == delivery.bags {
    @holdings.get(id)?.runs == was.runs
  }

  // Even a new count takes the delivery out of no lot, and puts it in none.
  claim every place: Place {
    (bags_of(self, id, place) > 0) == (bags_of(old self, id, place) > 0)
  }

  claim every other: Int { other == id or is_untouched(old self, self, other) }
  claim has_same_groups(old self, self)

  held = @holdings.get(id) else fail Refusal.gone
  if not held.delivery.is_same_load(delivery) { @refuse_if_bags_sailed(id) }
  if (@with_waybill(delivery.waybill) else id) != id {
    fail Refusal.waybill_taken(delivery.waybill)
  }

  @holdings[id] = held.corrected(delivery) else fail Refusal.count_of_split_delivery
}

pub fn Book.remove_delivery(edit self, id: Int) {
  claim fails == has_sailed_bags(old self, id)
  claim if fails { identical(self, old self) } else { not @holdings.has(id) }
  claim every other: Int { other == id or is_untouched(old self, self, other) }
  claim has_same_groups(old self, self)

  @refuse_if_bags_sailed(id)
  @holdings.retain((other, _) => other != id)
}

pub fn Book.move_bags(edit self, id: Int, bags: Int, from: Place, to: Place) {
  claim has_same_bags(old self, self)
  claim if fails { identical(self, old self) }

  // A move is made whenever the bags are there and have somewhere to go, unless either place has
  // sailed. It moves just those bags.
  claim succeeds
    == (from != to
      and not (is_at_sea(old self, from) or is_at_sea(old self, to))
      and (if to is :lot(lot) { @lots.has(lot) })
      and 1 <= bags <= bags_of(old self, id, from))
  claim if succeeds {
    bags_of(self, id, from) == bags_of(old self, id, from) - bags
      and bags_of(self, id, to) == bags_of(old self, id, to) + bags
  }

  // No other delivery's bags move, and nor do this one's that are elsewhere.
  claim every other: Int { other == id or is_untouched(old self, self, other) }
  claim every place: Place {
    place == from or place == to or holds_the_same(old self, self, place)
  }

  claim has_same_groups(old self, self)

  @refuse_if_sailed(@shipment_at(from))
  @refuse_if_sailed(@shipment_at(to))
  if from == to { fail Refusal.same_place }
  if to is :lot(lot) and not @lots.has(lot) { fail Refusal.gone }
  edit held = @holdings.get(id) else fail Refusal.gone
  if not (1 <= bags <= held.bags_at(from)) { fail Refusal.too_few_bags }
  held.move(bags, from, to)
}

pub fn Book.add_lot(edit self, shipment: Int?) -> Int {
  claim identical(@holdings, old @holdings)
  claim identical(@shipments, old @shipments)
  claim succeeds == (if shipment is some(id) { is_in_port(old self, id) })
  claim if fails { identical(self, old self) }
  claim if succeeds {
    not (old @lots).has(result) and @lots.get(result) == Lot { shipment } and every other: Int {
      other == result or @lots.get(other) == (old @lots).get(other)
    }
  }

  if shipment is some(id) and not @shipments.has(id) { fail Refusal.gone }
  @refuse_if_sailed(shipment)
  @last_lot += 1
  @lots[@last_lot] = Lot { shipment }
  @last_lot
}

pub fn Book.move_lot(edit self, lot: Int, shipment: Int?) {
  claim identical(@holdings, old @holdings)
  claim identical(@shipments, old @shipments)
  claim succeeds
    == ((old @lots).has(lot)
      and not is_at_sea(old self, :lot(lot))
      and if shipment is some(id) { is_in_port(old self, id) })
  claim if fails {
    identical(self, old self)
  } else {
    @lots.get(lot) == Lot { shipment, stowage: (old self).stowage_of(lot) }
  }

  claim every other: Int { other == lot or @lots.get(other) == (old @lots).get(other) }

  if not @lots.has(lot) { fail Refusal.gone }
  if shipment is some(id) and not @shipments.has(id) { fail Refusal.gone }
  @refuse_if_sailed(@shipment_at(:lot(lot)))
  @refuse_if_sailed(shipment)
  @lots[lot] = Lot { shipment, stowage: @stowage_of(lot) }
}

// Enters, changes or clears a lot's container and seal.
pub fn Book.stow(edit self, lot: Int, stowage: Stowage) {
  claim succeeds == ((old @lots).has(lot) and not is_at_sea(old self, :lot(lot)))
  claim if fails { identical(self, old self) } else { @stowage_of(lot) == stowage }

  // No bag moves, the lot stays in its shipment, and no other lot changes.
  claim identical(self, Book { ..old self, lots: @lots })
  claim @lots.get(lot)?.shipment == (old @lots).get(lot)?.shipment
  claim every other: Int { other == lot or is_same_lot(old self, self, other) }

  @refuse_if_sailed(@shipment_at(:lot(lot)))
  edit found = @lots.get(lot) else fail Refusal.gone
  found.stowage = stowage
}

// The lot's bags go back to stock.
pub fn Book.break_up_lot(edit self, lot: Int) {
  claim has_same_bags(old self, self)
  claim fails == is_at_sea(old self, :lot(lot))
  claim if fails { identical(self, old self) }
  claim if succeeds {
    every id: Int {
      bags_of(self, id, :stock) == bags_of(old self, id, :stock) + bags_of(old self, id, :lot(lot))
    }
  }

  // The lot goes, and every other keeps its bags and its shipment.
  claim if succeeds { not @lots.has(lot) }
  claim every other: Int { other == lot or is_same_lot(old self, self, other) }
  claim every id: Int {
    bags_of(old self, id, :lot(lot)) > 0 or is_untouched(old self, self, id)
  }

  claim identical(@shipments, old @shipments)

  @refuse_if_sailed(@shipment_at(:lot(lot)))
  for _, edit held in @holdings {
    invariant every id: Int {
      @holdings.get(id)?.delivery == (old @holdings).get(id)?.delivery
    }

    invariant every id, kept in @holdings {
      every run in kept.runs {
        if run.place is :lot(other) { @lots.has(other) and (other != lot or _rest.has(id)) }
      }
    }

    held.return_to_stock(lot)
  }

  @lots.retain((other, _) => other != lot)
}

pub fn Book.add_shipment(edit self, shipment: Shipment) -> Int {
  claim identical(@holdings, old @holdings)
  claim identical(@lots, old @lots)
  claim @is_sample == old @is_sample
  claim fails == @is_sample
  claim if fails { identical(self, old self) }
  claim if succeeds {
    not (old @shipments).has(result) and @shipments.get(result) == shipment and every other: Int {
      other == result or @shipments.get(other) == (old @shipments).get(other)
    }
  }

  if @is_sample { fail Refusal.into_sample }
  @last_shipment += 1
  @shipments[@last_shipment] = shipment
  @last_shipment
}

pub fn Book.amend_shipment(edit self, id: Int, shipment: Shipment) {
  claim identical(@holdings, old @holdings)
  claim identical(@lots, old @lots)
  claim succeeds == is_in_port(old self, id)
  claim if fails { identical(self, old self) } else { @shipments.get(id) == shipment }
  claim every other: Int {
    other == id or @shipments.get(other) == (old @shipments).get(other)
  }

  if not @shipments.has(id) { fail Refusal.gone }
  @refuse_if_sailed(id)
  @shipments[id] = shipment
}

// The shipment's lots stay whole, and wait for another.
pub fn Book.remove_shipment(edit self, id: Int) {
  claim identical(@holdings, old @holdings)
  claim fails == (old self).has_sailed(id)
  claim if fails { identical(self, old self) } else { not @shipments.has(id) }
  claim if succeeds {
    every number, was in old @lots {
      @lots.get(number) == if was.shipment == id { Lot { ..was, shipment: none } } else { was }
    }
  }

  claim every other: Int {
    other == id or @shipments.get(other) == (old @shipments).get(other)
  }

  @refuse_if_sailed(id)
  for _, edit lot in @lots {
    if lot.shipment == id { lot.shipment = none }
  }

  @shipments.retain((other, _) => other != id)
}

pub fn Book.has_sailed(self, shipment: Int) -> Bool {
  @issues.any(issue => issue.id == shipment and issue.stands())
}

// The list of the shipment's sailing, unless that's cancelled.
pub fn Book.standing_issue(self, shipment: Int) -> Issue? {
  @issues.first_where(issue => issue.id == shipment and issue.stands())
}

pub fn Book.issue(self, shipment: Int, number: Int) -> Issue? {
  @issues.first_where(issue => issue.id == shipment and issue.number == number)
}

// The shipment is in the book, and hasn't sailed.
pub spec fn is_in_port(book: Book, id: Int) -> Bool {
  book.shipments.has(id) and not book.has_sailed(id)
}

// The place is a lot in a shipment that has sailed.
pub spec fn is_at_sea(book: Book, place: Place) -> Bool {
  place is :lot(lot) and book.lots.get(lot)?.shipment is some(id) and book.has_sailed(id)
}

spec fn has_sailed_bags(book: Book, id: Int) -> Bool {
  book.holdings.get(id) is some(held) and any run in held.runs { is_at_sea(book, run.place) }
}

pub fn Book.shipment_at(self, place: Place) -> Int? {
  if place is :lot(lot) { @lots.get(lot)?.shipment } else { none }
}

// The shipment that the bags in this place have sailed in, if they have.
pub fn Book.sailed_from(self, place: Place) -> Int? {
  id = try @shipment_at(place)
  if @has_sailed(id) { id } else { none }
}

pub fn Book.refuse_if_sailed(self, shipment: Int?) {
  if shipment is some(id) and @has_sailed(id) { fail Refusal.sailed(id) }
}

pub fn Book.refuse_if_bags_sailed(self, delivery: Int) {
  claim fails == has_sailed_bags(self, delivery)

  held = @holdings.get(delivery) else return
  for run in held.runs {
    if @sailed_from(run.place) is some(id) { fail Refusal.sailed_bags(id) }
  }
}

// The shipment left on `day`, which becomes its shipping date. Returns the number of its new issue.
pub fn Book.sail(edit self, id: Int, voyage: Voyage, day: Date, today: Date) -> Int {
  claim identical(@holdings, old @holdings) and identical(@lots, old @lots)
  claim every other: Int {
    other == id or @shipments.get(other) == (old @shipments).get(other)
  }

  claim @is_sample == old @is_sample
  claim if fails { identical(self, old self) }
  claim if succeeds {
    @issues.size == (old @issues).size + 1
      and identical(@issues[..@issues.size - 1], (old @issues)[..])
      and @issues.last() is some(issued)
      and is_next_issue(old self, issued, id, voyage, day, today)
      and @shipments.get(id) == issued.shipment
      and is_as_listed(self, issued)
  }

  issue = next_issue(self, id, voyage, day, today)
  number = issue.number
  @shipments[id] = issue.shipment
  @issues.push(issue)
  number
}

// `seen` is the list that the clerk means, so one that another tab has issued since isn't
// cancelled.
pub fn Book.cancel_sailing(edit self, seen: Issue, cancellation: Cancellation) {
  claim identical(self, Book { ..old self, issues: @issues })
  claim succeeds == (seen.stands() and (old @issues).has(seen))
  claim if fails { identical(self, old self) }
  claim @issues.size == (old @issues).size and every at, was in old @issues {
    identical(@issues[at], was) or (was == seen and @issues[at].cancelled == cancellation)
  }

  claim if succeeds {
    any issue in @issues { issue == Issue { ..seen, cancelled: cancellation } }
  }

  at = @issues.find_where(issue => issue.stands() and issue == seen) else fail Refusal.changed
  @issues[at].cancelled = cancellation
}
