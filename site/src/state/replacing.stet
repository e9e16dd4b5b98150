// The questions that come before the whole book is replaced.
import widgets/dialog
import widgets/toasts
import ../rules/book { Book }
import ./commands { complain }
import ./office

const unread_warning = "This saves over the book that couldn't be read, and can't be undone. "
  + "To keep that, download it from the warning first."

// A yes always lets the sample go. With `covers_own_book`, it lets the clerk's own book go too.
data Question {
  title: Text,
  detail: Text,
  accept: Text,
  decline: Text? = none,
  covers_own_book: Bool,
}

// Returns false if the book stays.
pub fn replace_book(next: Book, name: Str) -> Bool {
  await ask_and_replace(next, Question {
    title: "Replace this book with {name}?",
    detail: "Undo can bring this one back, until the page is closed or reloaded.",
    accept: "Replace",
    covers_own_book: true,
  })
}

// Comes before anything new is entered. Returns false if the sample stays.
pub fn leave_sample() -> Bool {
  office.catch_up()
  if not office.book.is_sample { return true }
  await ask_and_replace(Book(), Question {
    title: "Start an empty book?",
    detail: "Your own deliveries and shipments can't go in the sample. Files can load it again.",
    accept: "Start my own book",
    decline: "Keep the sample",
    covers_own_book: false,
  }) catch refusal {
    complain(refusal)
    false
  }
}

fn ask_and_replace(next: Book, question: Question) -> Bool {
  warned_of = office.unread_text()
  is_agreed = await dialog.confirm(
    question.title,
    if warned_of is none { question.detail } else { unread_warning },
    accept: question.accept,
    decline: question.decline,
    is_destructive: question.covers_own_book or warned_of is not none,
  )

  if not is_agreed { return false }

  // While the question was open, another tab may have started a book, or damaged the saved one.
  match office.unread_text() {
    none => office.change(newest => if question.covers_own_book or newest.is_sample {
      newest = copy next
    })
    some(text) if warned_of == text => office.save_over_unread(next)
    some(_) => {
      toasts.show(
        "The saved book has changed, and can't be read. It wasn't replaced.",
        kind: :error,
      )
      return false
    }
  }

  true
}
