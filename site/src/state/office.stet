// The book that the page shows, and the steps by which it changes.
import extra/undo { History }
import ../rules/audit { first_flaw }
import ../rules/book { Book, Refusal }
import ../rules/outline { lines_of }
import ../rules/sample { sample_book }
import ./calendar
import ./saved_book { saved_book }

// Undo would erase another tab's work, so its history ends there.
live saved = saved_book(on.outside_change: forget_changes())

var history = History<Book>.new(max_steps: 100)

// While the saved book can't be read, the sample is shown, and changes to that are kept only here.
var unsaved: Book? = none

pub live is_unreadable = @saved.latest.unread is not none
pub live book = @unsaved else @saved.latest.book else sample_book(calendar.today)
pub live lines = lines_of(@book, calendar.today)
pub live flaw = first_flaw(@book)
pub live can_undo = @history.can_undo()
pub live can_redo = @history.can_redo()

fn forget_changes() {
  @history.clear()
  @unsaved = none
}

// Takes in what another tab has saved, even if this one hasn't been told of it yet.
pub fn catch_up() { @saved.read_again() }

// The saved text as it is now, if that can't be read as a book.
pub fn unread_text() -> Text? {
  catch_up()
  @saved.latest.unread
}

// Every change to the book goes through here, as one step to undo. One that fails, or that can't
// be saved, changes nothing.
pub fn change<R: Owned, E>(make: pure fn(edit Book) -> R fails E | Refusal) -> R fails E | Refusal {
  catch_up()
  before = copy @book
  var changed = copy before
  answer = make(edit changed)
  commit(changed)
  if changed != before { @history.record(before) }
  answer
}

pub type Direction = undo | redo

// Takes one step back or forward. If that can't be saved, the history stays as it was too.
pub fn retrace(direction: Direction) {
  catch_up()
  var restored = copy @book
  if not step(direction, edit restored) { return }
  commit(restored) catch refusal {
    _ = step(if direction == :undo { :redo } else { :undo }, edit restored)
    fail refusal
  }
}

fn step(direction: Direction, edit version: Book) -> Bool {
  match direction {
    :undo => @history.undo(edit version)
    :redo => @history.redo(edit version)
  }
}

// Makes this the page's book. It's saved first, unless that would lose a book that can't be read.
fn commit(next: Book) {
  if not @is_unreadable { return @saved.write(next) }

  // A tab that was open when the text was damaged still shows the clerk's own book.
  if not @book.is_sample { fail Refusal.unreadable }
  @unsaved = next
}

// This loses the unread text for good, so app.stet claims that it's called only after a yes.
pub fn save_over_unread(next: Book) { @saved.write_over_unreadable(next) }
