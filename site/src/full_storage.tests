// What the page does when the browser has no room for a change.
import clock { FakeClock }
import test_tabs { BrowserTab, css, role }
import ./rules/fixtures { shipments_of }
import ./steps {
  bag_totals, eighth_of_january, leave_room, line, open_book, open_office, sail, sailed_rows, stow,
}

with Clock = FakeClock { ms: eighth_of_january }
with test_tabs

fn open_nearly_full() -> BrowserTab {
  tab = open_book(shipments_of([60, 2]))
  leave_room(tab, 9000)
  tab
}

test "a sailing that can't be saved is refused, and leaves nothing to undo over another tab's" {
  set_time_limit(120s)
  (first, second) = (open_nearly_full(), open_office())
  sail(first, "2027-01-05")
  expect first.count(css(".problem"), showing: "couldn't be saved") == 1
  expect first.count(css(".toasts"), showing: "has sailed") == 0
  first.click("Cancel")
  expect first.has_text(css(".details hgroup"), "on 1 Feb 2027") and first.is_disabled("Undo")
  first.click("Packing list")
  expect first.is_visible("Ghana cocoa beans · Provisional 8 Jan 2027")
  first.click("Close")
  expect sailed_rows(first) == []

  second.click(line("shipment-2"))
  sail(second, "2027-01-05")
  expect second.count(css(".toasts"), showing: "has sailed") == 1
  issued: List<Text> = ["S-2 Amstel|C-1|Volta Star BL-77|5 Jan 2027|160|Issue 1|"]
  expect sailed_rows(first) == issued and first.is_disabled("Undo")
  for tab in [first, second] {
    tab.reload()
    expect bag_totals(tab) == "4,960 bags: 160 sailed, 4,800 in shipments, 0 waiting, 0 in stock"
    expect sailed_rows(tab) == issued
  }
}

test "an import that can't be saved is refused, and a change that fits is then one step to undo" {
  set_time_limit(120s)
  tab = open_nearly_full()
  before = tab.stored(:unsent, "book")
  rows = List.filled_by(100, at => "N-{at},Nkabom,Tepa,2027-01-03,80,5000\n")
  sheet = "waybill,society,district,received,bags,net_kg\n{rows.join("")}"
  tab.add_file("new.csv", "text/csv", sheet.bytes)
  tab.click("Files")
  tab.drop_files(css(".drop-zone"), ["new.csv"])
  expect bag_totals(tab).starts_with("4,960 bags")
  expect tab.has_text(css(".problem"), "couldn't be saved")
  if each(true, false) { tab.reload() } else { tab.click("Close") }
  expect bag_totals(tab).starts_with("4,960 bags")

  stow(tab, 2, "MSKU1234565", "")
  expect (tab.stored(:unsent, "book") else "").contains("MSKU1234565")
  tab.click("Undo")
  expect tab.stored(:unsent, "book") == before and tab.is_disabled("Undo")
}
