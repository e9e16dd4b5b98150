// The questions that come before the whole book is replaced.
import widgets/dialog
import ../rules/book { Book }
import ./commands { complain }
import ./office

// Asks first, and returns false if the book stays.
pub fn replace_book(next: Book, name: Str) -> Bool {
  unread = office.unread_text()
  if not await dialog.confirm(
    "Replace this book with {name}?",
    if unread is none {
      "Undo can bring this one back, until the page is closed or reloaded."
    } else {
      unread_warning
    },
    accept: "Replace",
    is_destructive: true,
  ) {
    return false
  }

  if office.unread_text() is some(text) { return office.save_over_unread(text, unread, next) }
  office.change(newest => newest = copy next)
  true
}

// Comes before anything new is entered. Returns false if the clerk would rather keep the sample.
pub fn leave_sample() -> Bool {
  unread = office.unread_text()
  if not office.book.is_sample { return true }
  if not await dialog.confirm(
    "Start an empty book?",
    if unread is none {
      "Your own deliveries and shipments can't go in the sample. Files can load it again."
    } else {
      unread_warning
    },
    accept: "Start my own book",
    decline: "Keep the sample",
    is_destructive: unread is not none,
  ) {
    return false
  }

  {
    if office.unread_text() is some(text) { return office.save_over_unread(text, unread, Book()) }

    // Another tab may have started one while the question was open.
    office.change(newest => if newest.is_sample { newest = Book() })
  } catch refusal {
    complain(refusal)
    return false
  }

  true
}

const unread_warning = "This saves over the book that couldn't be read, and can't be undone. "
  + "To keep that, download it from the warning first."
