// Where the clerk is: the screen, the line that's selected, and the issued list that's open.
import ../rules/issue { Issue }
import ../rules/outline { Line, Node, nearest_line }
import ./office

pub table Screen | label: Str {
  outline        | "Outline"
  register       | "Deliveries"
  sailed         | "Sailed"
}

pub var screen = Screen.outline
var chosen: Node? = none

// The shipment and the number of the issue that's open in Sailed.
var opened: (Int, Int)? = none

// This matters only in a window that has no room for the outline and the details together.
pub var shows_details = false

pub live selected: Line = nearest_line(office.lines, @chosen)

pub live open_issue: Issue? = if @opened is some((id, number)) {
  office.book.issue(id, number)
} else {
  none
}

// Selects a line, and brings its details into view.
pub fn select(node: Node) { (@chosen, @shows_details, @screen) = (node, true, :outline) }

pub fn select_by_id(id: Str) {
  if office.lines.get(id) is some(line) { select(line.node) }
}

// Selects a line, and leaves the clerk on the same screen.
pub fn follow(node: Node) { @chosen = node }

pub fn show(next: Screen) { (@screen, @opened) = (next, none) }

pub fn show_issue(id: Int, number: Int) { (@screen, @opened) = (:sailed, (id, number)) }

pub fn show_outline() { @shows_details = false }
