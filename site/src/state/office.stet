// The book that the page shows, which is saved in the browser.
import json
import storage
import extra/undo { History }
import widgets/toasts
import ../rules/audit { first_flaw }
import ../rules/book { Book, Refusal }
import ../rules/outline { lines_of }
import ../rules/sample { sample_book }
import ./calendar
import ./commands { complain }

const saved_key = "book"

// The slot keeps a copy under these keys of a text that it saves over and couldn't fully read.
const copy_keys: List<Text> = ["{saved_key}.unread", "{saved_key}.replaced"]

var history = History<Book>.new(max_steps: 100)

// While the saved book can't be read, the sample is shown, and changes to that are kept only here.
var unsaved: Book? = none

// What the browser had stored when this tab last looked, or last saved.
var saved_text = Storage.get(:unsent, saved_key)

live slot = storage.slot(
  saved_key,
  sample_book(calendar.today),
  area: :unsent,
  shows_notice: false,
  on.outside_change: read_again(),
)

live other_tabs = storage.watch(saved_key, on.outside_change: read_again())

// After a save has failed, the slot holds the book that was refused, and ignores other tabs. So
// until the next save, the book is read from the text.
live saved: Book? = if @slot.has_failed {
  json.try_decode<Book>(@saved_text else "")
} else {
  @slot.found
}

pub live is_unreadable = if @slot.has_failed {
  @saved_text is not none and @saved is none
} else {
  @slot.is_unreadable
}

pub live book = @unsaved else @saved else sample_book(calendar.today)
pub live lines = lines_of(@book, calendar.today)
pub live flaw = first_flaw(@book)
pub live can_undo = @history.can_undo()
pub live can_redo = @history.can_redo()

// Undo would erase another tab's work, so its history ends there.
fn read_again() {
  @slot.read_again()
  text = Storage.get(:unsent, saved_key)
  if text == @saved_text { return }
  @saved_text = text
  forget_changes()
}

fn forget_changes() {
  @history.clear()
  @unsaved = none
}

// The saved text as it is now, if that can't be read as a book.
pub fn unread_text() -> Text? {
  read_again()
  if @is_unreadable { @saved_text } else { none }
}

// Every change to the book goes through here, as one step to undo. One that fails, or that can't
// be saved, changes nothing.
pub fn change<R: Owned, E>(make: pure fn(edit Book) -> R fails E | Refusal) -> R fails E | Refusal {
  read_again()
  before = copy @book
  var changed = copy before
  answer = make(edit changed)
  keep(changed)
  if changed != before { @history.record(before) }
  answer
}

pub fn undo() {
  read_again()
  var restored = copy @book
  if not @history.undo(edit restored) { return }
  keep(restored) catch refusal {
    @history.redo(edit restored)
    complain(refusal)
  }
}

pub fn redo() {
  read_again()
  var restored = copy @book
  if not @history.redo(edit restored) { return }
  keep(restored) catch refusal {
    @history.undo(edit restored)
    complain(refusal)
  }
}

fn keep(next: Book) {
  if not @is_unreadable { return save(next) }

  // A tab that was open when the text was damaged still shows the clerk's own book.
  if not @book.is_sample { fail Refusal.unreadable }
  @unsaved = next
}

fn save(next: Book) {
  if not try_to_save(next) { save_in_place_of_copies(() => try_to_save(next)) }
  @saved_text = Storage.get(:unsent, saved_key)
}

fn try_to_save(next: Book) -> Bool {
  @slot.set(next)
  not @slot.has_failed
}

// Gives a save the room of the slot's copies, which are put back if it fails even so.
fn save_in_place_of_copies(attempt: fn() -> Bool) {
  copies = copy_keys.map(key => (key, Storage.get(:unsent, key)))
  for key in copy_keys { _ = Storage.set(:unsent, key, none) }
  if attempt() { return }
  for (key, text) in copies { _ = Storage.set(:unsent, key, text) }
  fail Refusal.not_saved
}

// `agreed` is what the clerk was asked about. That yes doesn't cover a text that has come since.
pub fn save_over_unread(text: Str, agreed: Text?, next: Book) -> Bool {
  if agreed != text {
    toasts.show("The saved book has changed, and can't be read. It wasn't replaced.", kind: :error)
    return false
  }

  // The slot would need room for both books, since it would copy the unread one first.
  save_in_place_of_copies(() => Storage.set(:unsent, saved_key, json.encode(next)))
  read_again()
  true
}
