// The page's state: the book, which is saved in the browser, and the line that's selected.
import json
import locale
import storage
import time { Date }
import extra/undo { History }
import widgets/dialog
import widgets/toasts
import ./rules/audit { first_flaw }
import ./rules/book { Book, Refusal }
import ./rules/contract { Shipment }
import ./rules/delivery { Delivery }
import ./rules/filling { pack_lot }
import ./rules/issue { Cancellation, Issue, Voyage }
import ./rules/outline { Line, Node, lines_of, nearest_line }
import ./rules/parcel { Parcel, total_bags }
import ./rules/regrouping { Regrouping }
import ./rules/sample { sample_book }
import ./rules/stowage { Stowage }
import ./rules/swaps { Swap, make_swaps }
import ./rules/words

pub table Screen | label: Str {
  outline        | "Outline"
  register       | "Deliveries"
  sailed         | "Sailed"
}

const saved_key = "book"

// The slot keeps a copy under these keys of a text that it saves over and couldn't fully read.
const copy_keys: List<Text> = ["{saved_key}.unread", "{saved_key}.replaced"]

pub var screen = Screen.outline
pub var today = local_date()
var chosen: Node? = none

// The shipment and the number of the issue that's open in Sailed.
var opened: (Int, Int)? = none

// This matters only in a window that has no room for the outline and the details together.
pub var shows_details = false

var history = History<Book>.new(max_steps: 100)

// While the saved book can't be read, the sample is shown, and changes to that are kept only here.
var unsaved: Book? = none

// What the browser had stored when this tab last looked, or last saved.
var saved_text = Storage.get(:unsent, saved_key)

live slot = storage.slot(
  saved_key,
  sample_book(@today),
  area: :unsent,
  shows_notice: false,
  on.outside_change: read_again(),
)

live other_tabs = storage.watch(saved_key, on.outside_change: read_again())

// After a save has failed, the slot holds the book that was refused, and ignores other tabs. So
// until the next save, the book is read from the text.
live saved: Book? = if @slot.has_failed {
  json.try_decode<Book>(@saved_text else "")
} else {
  @slot.found
}

pub live is_unreadable = if @slot.has_failed {
  @saved_text is not none and @saved is none
} else {
  @slot.is_unreadable
}

pub live book = @unsaved else @saved else sample_book(@today)
pub live flaw = first_flaw(@book)
pub live can_undo = @history.can_undo()
pub live can_redo = @history.can_redo()
pub live lines = lines_of(@book, @today)
pub live selected: Line = nearest_line(@lines, @chosen)

pub live open_issue: Issue? = if @opened is some((id, number)) {
  @book.issue(id, number)
} else {
  none
}

fn local_date() -> Date { locale.local_date(Clock.now()) else time.date(Clock.now()) }

// A certificate can lapse while the page stays open overnight.
task follow_the_date {
  loop {
    await sleep(1m)
    if local_date() != @today { @today = local_date() }
  }
}

pub fn select(node: Node) { (@chosen, @shows_details, @screen) = (node, true, :outline) }

pub fn select_by_id(id: Str) {
  if @lines.get(id) is some(line) { select(line.node) }
}

pub fn show(next: Screen) { (@screen, @opened) = (next, none) }

pub fn show_issue(id: Int, number: Int) { (@screen, @opened) = (:sailed, (id, number)) }

pub fn show_outline() { @shows_details = false }

// Undo would erase another tab's work, so its history ends there.
fn read_again() {
  @slot.read_again()
  text = Storage.get(:unsent, saved_key)
  if text == @saved_text { return }
  @saved_text = text
  forget_changes()
}

fn forget_changes() {
  @history.clear()
  @unsaved = none
}

// The saved text as it is now, if that can't be read as a book.
pub fn unread_text() -> Text? {
  read_again()
  if @is_unreadable { @saved_text } else { none }
}

// Every change to the book goes through here, as one step to undo. One that fails, or that can't
// be saved, changes nothing.
pub fn change<R: Owned, E>(make: pure fn(edit Book) -> R fails E | Refusal) -> R fails E | Refusal {
  read_again()
  before = copy @book
  var changed = copy before
  answer = make(edit changed)
  keep(changed)
  if changed != before { @history.record(before) }
  answer
}

pub fn undo() {
  read_again()
  var restored = copy @book
  if not @history.undo(edit restored) { return }
  keep(restored) catch refusal {
    @history.redo(edit restored)
    complain(refusal)
  }
}

pub fn redo() {
  read_again()
  var restored = copy @book
  if not @history.redo(edit restored) { return }
  keep(restored) catch refusal {
    @history.undo(edit restored)
    complain(refusal)
  }
}

fn keep(next: Book) {
  if not @is_unreadable { return save(next) }

  // A tab that was open when the text was damaged still shows the clerk's own book.
  if not @book.is_sample { fail Refusal.unreadable }
  @unsaved = next
}

fn save(next: Book) {
  if not try_to_save(next) { save_in_place_of_copies(() => try_to_save(next)) }
  @saved_text = Storage.get(:unsent, saved_key)
}

fn try_to_save(next: Book) -> Bool {
  @slot.set(next)
  not @slot.has_failed
}

// Gives a save the room of the slot's copies, which are put back if it fails even so.
fn save_in_place_of_copies(attempt: fn() -> Bool) {
  copies = copy_keys.map(key => (key, Storage.get(:unsent, key)))
  for key in copy_keys { _ = Storage.set(:unsent, key, none) }
  if attempt() { return }
  for (key, text) in copies { _ = Storage.set(:unsent, key, text) }
  fail Refusal.not_saved
}

// Asks first, and returns false if the book stays.
pub fn replace_book(next: Book, name: Str) -> Bool {
  unread = unread_text()
  if not await dialog.confirm(
    "Replace this book with {name}?",
    if unread is none {
      "Undo can bring this one back, until the page is closed or reloaded."
    } else {
      unread_warning
    },
    accept: "Replace",
    is_destructive: true,
  ) {
    return false
  }

  if unread_text() is some(text) { return save_over_unread(text, unread, next) }
  change(newest => newest = copy next)
  true
}

// Comes before anything new is entered. Returns false if the clerk would rather keep the sample.
pub fn leave_sample() -> Bool {
  unread = unread_text()
  if not @book.is_sample { return true }
  if not await dialog.confirm(
    "Start an empty book?",
    if unread is none {
      "Your own deliveries and shipments can't go in the sample. Files can load it again."
    } else {
      unread_warning
    },
    accept: "Start my own book",
    decline: "Keep the sample",
    is_destructive: unread is not none,
  ) {
    return false
  }

  {
    if unread_text() is some(text) { return save_over_unread(text, unread, Book()) }

    // Another tab may have started one while the question was open.
    change(newest => if newest.is_sample { newest = Book() })
  } catch refusal {
    complain(refusal)
    return false
  }

  true
}

const unread_warning = "This saves over the book that couldn't be read, and can't be undone. "
  + "To keep that, download it from the warning first."

// `agreed` is what the clerk was asked about. That yes doesn't cover a text that has come since.
fn save_over_unread(text: Str, agreed: Text?, next: Book) -> Bool {
  if agreed != text {
    toasts.show("The saved book has changed, and can't be read. It wasn't replaced.", kind: :error)
    return false
  }

  // The slot would need room for both books, since it would copy the unread one first.
  save_in_place_of_copies(() => Storage.set(:unsent, saved_key, json.encode(next)))
  read_again()
  true
}

// Makes the move and follows it, or else says why it can't be made.
pub fn regroup(step: Regrouping) {
  @chosen = change(newest => regrouping.apply(edit newest, step)) catch refusal {
    return complain(refusal)
  }

  toasts.show(step.report())
}

pub fn swap(shipment: Int, swaps: [Swap]) {
  change(newest => make_swaps(edit newest, shipment, swaps)) catch refusal {
    return complain(refusal)
  }

  toasts.show("Swapped {words.bags(swaps.sum(it => it.bags))} with stock.", kind: :success)
}

pub fn pack(shipment: Int?, parcels: [Parcel]) {
  lot = change(newest => pack_lot(edit newest, shipment, parcels)) catch refusal {
    return complain(refusal)
  }

  toasts.show("Made Lot {lot} from {words.bags(total_bags(parcels))}.", kind: :success)
}

// `existing` is the id and the delivery that the form began with, or none for a new one.
pub fn save_delivery(existing: (Int, Delivery)?, entered: Delivery) {
  (id, seen) = existing else {
    added = change(newest => newest.receive(entered))
    return select(:parcel(added, :stock))
  }

  change(newest => {
    if newest.holdings.get(id)?.delivery != seen { fail Refusal.changed }
    newest.correct(id, entered)
  })
}

pub fn save_shipment(existing: (Int, Shipment)?, entered: Shipment) {
  (id, seen) = existing else {
    added = change(newest => newest.add_shipment(entered))
    return select(:shipment(added))
  }

  change(newest => {
    newest.refuse_if_sailed(id)
    if newest.shipments.get(id) != seen { fail Refusal.changed }
    newest.amend_shipment(id, entered)
  })
}

// `seen` has the numbers that the form began with.
pub fn stow(lot: Int, seen: Stowage, entered: Stowage) {
  change(newest => {
    found = newest.lots.get(lot) else fail Refusal.gone
    newest.refuse_if_sailed(found.shipment)
    if found.stowage != seen { fail Refusal.changed }
    newest.stow(lot, entered)
  })
}

// `seen` is the shipment that the form began with.
pub fn sail(id: Int, seen: Shipment, voyage: Voyage, day: Date) {
  issued_on = local_date()
  number = change(newest => {
    newest.refuse_if_sailed(id)
    if newest.shipments.get(id) != seen { fail Refusal.changed }
    newest.sail(id, voyage, day, issued_on)
  })

  show_issue(id, number)
  toasts.show("S-{id} has sailed, and its packing list is issued.", kind: :success)
}

pub fn cancel_sailing(seen: Issue, reason: Str) {
  mark = Cancellation { day: local_date(), reason }
  change(newest => newest.cancel_sailing(seen, mark))
  select(:shipment(seen.id))
}

pub fn complain(refusal: Refusal) { toasts.show(words.refusal(refusal), kind: :error) }
