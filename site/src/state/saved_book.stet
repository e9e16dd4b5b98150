// Keeps the book in the browser's storage, which all of the page's tabs share.
import json
import storage
import ../rules/book { Book, Refusal }

const book_key = "book"

// The slot keeps a copy under these keys of a text that it saves over and couldn't fully read.
const copy_keys: List<Text> = ["{book_key}.unread", "{book_key}.replaced"]

// `unread` is the saved text, if that can't be read. `book` may then still have the one that this
// tab read before.
pub data Saved { book: Book?, unread: Text? }

// `on.outside_change` runs when the storage is found to have a text that `write` didn't put there.
pub helper saved_book(on.outside_change) {
  live slot = storage.slot(
    book_key,
    Book(),
    area: :unsent,
    shows_notice: false,
    on.outside_change: read_again(),
  )

  // The slot doesn't hear other tabs after a write has failed.
  live other_tabs = storage.watch(book_key, on.outside_change: read_again())

  // What the storage had when this tab last read it or wrote to it.
  var text = stored_text()

  // After a write has failed, the slot holds the book that was refused, until its next write.
  pub live latest: Saved = if @slot.has_failed {
    decode(@text)
  } else {
    Saved { book: @slot.found, unread: if @slot.is_unreadable { @text } else { none } }
  }

  pub fn read_again() {
    @slot.read_again()
    found = stored_text()
    if found == @text { return }
    @text = found
    on.outside_change()
  }

  // Fails, and leaves the storage as it was, if the browser won't take the book.
  pub fn write(next: Book) {
    if not slot_takes(next) { with_room_of_copies(() => slot_takes(next)) }
    @text = stored_text()
  }

  fn slot_takes(next: Book) -> Bool {
    @slot.set(next)
    not @slot.has_failed
  }

  // This goes around the slot, which would copy the unreadable text first, and so need room for
  // both.
  pub fn write_over_unreadable(next: Book) {
    with_room_of_copies(() => Storage.set(:unsent, book_key, json.encode(next)))
    read_again()
  }
}

fn stored_text() -> Text? { Storage.get(:unsent, book_key) }

fn decode(text: Text?) -> Saved {
  book = json.try_decode<Book>(text else "")
  Saved { book, unread: if book is none { text } else { none } }
}

// Drops the slot's copies to make room for a write. If that fails even so, they're put back.
fn with_room_of_copies(is_written: fn() -> Bool) {
  copies = copy_keys.map(key => (key, Storage.get(:unsent, key)))
  for key in copy_keys { _ = Storage.set(:unsent, key, none) }
  if is_written() { return }
  for (key, text) in copies { _ = Storage.set(:unsent, key, text) }
  fail Refusal.not_saved
}
