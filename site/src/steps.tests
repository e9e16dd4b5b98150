// Steps and questions that the page's tests share.
import test_tabs { BrowserTab, css }

pub fn line(id: Str, part: Str = ".title") -> Text { css("[data-line={id}] {part}") }

// A line's bags, moisture, origin and grade, and then the certificates that it keeps.
pub fn figures(tab: BrowserTab, id: Str) -> Text {
  tab.texts(line(id, ":is(.bags, .moisture, .origin, .grade, span.mark)")).join(" | ")
}
