// The page's state: the book, which is saved in the browser, and the line that's selected.
import locale
import storage
import time { Date }
import ./rules/outline { Line, Node, lines_of }
import ./rules/sample { sample_book }

pub var today = local_date()
var chosen: Node? = none

// This matters only in a window that has no room for the outline and the details together.
pub var shows_details = false

live saved = storage.slot("book", sample_book(@today), area: :unsent)

pub live book = @saved.value
pub live lines = lines_of(@book, @today)

// If the chosen line has gone, the first one stands in for it.
pub live selected: Line = @lines.get(@chosen?.id() else "") else @lines.values()[0]

fn local_date() -> Date { locale.local_date(Clock.now()) else time.date(Clock.now()) }

// A certificate can lapse while the page stays open overnight.
task follow_the_date {
  loop {
    await sleep(1m)
    if local_date() != @today { @today = local_date() }
  }
}

pub fn select(node: Node) { (@chosen, @shows_details) = (node, true) }

pub fn show_outline() { @shows_details = false }
