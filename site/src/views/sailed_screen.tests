import test_tabs { BrowserTab, css, role }
import ../rules/book { Book }
import ../rules/contract { Shipment }
import ../rules/fixtures { at_sea, at_the_quay, busy_season, call_back, order, sail_on }
import ../steps { bag_totals, correct, open_book, sailed_rows }

with test_tabs

// S-1 is cancelled and sails again on 5 January. Then S-2 is recorded as having left on the 3rd.
fn three_issues() -> Book {
  var book = at_sea()
  call_back(edit book)
  _ = sail_on(edit book, "2027-01-05")
  id = book.add_shipment(Shipment { ..order(50), buyer: "Ɔdɔ Foods", reference: "OF-9" })
  book.move_bags(2, 50, :stock, :lot(book.add_lot(id)))
  _ = sail_on(edit book, "2027-01-03", id: id)
  book
}

test "Sailed has a row for each issue, by the latest day and then the latest issued" {
  expect sailed_rows(open_book(three_issues())) == [
    "S-1 Amstel|C-1|Volta Star BL-77|5 Jan 2027|200|Issue 2|",
    "S-1 Amstel|C-1|Volta Star BL-77|5 Jan 2027|200|Issue 1|Cancelled Wrong readings",
    "S-2 Ɔdɔ Foods|OF-9|Volta Star BL-77|3 Jan 2027|50|Issue 1|",
  ]
  tab = open_book(at_the_quay())
  expect sailed_rows(tab) == [] and tab.has_text(css(".sailed"), "Nothing has sailed yet.")
}

fn rows_found(tab: BrowserTab, search: Str) -> Int {
  tab.type(css("input[type=search]"), search)
  tab.count(css(".sailed tbody .link"))
}

test "it's searched by buyer, contract, vessel, bill or waybill in any case, and by nothing else" {
  tab = open_book(three_issues())
  tab.click(role(:tab, "Sailed"))
  searches = [
    ("ɔDƆ", 1), ("of-9", 1), ("VOLTA star", 3), ("bl-77", 3), ("wb-2", 3), ("WB-1", 2), ("WB-3", 0),
    ("2027", 0), ("200", 0),
  ]
  for (search, count) in searches { expect (search, rows_found(tab, search)) == (search, count) }
}

test "a row opens its list or its shipment, and the search is still there afterward" {
  tab = open_book(three_issues())
  tab.click(role(:tab, "Sailed"))
  tab.click("Issue 1 of S-1")
  expect tab.texts(css(".stamp")) == ["Cancelled on 8 Jan 2027: Wrong readings"]
  tab.click("Close")
  expect rows_found(tab, "foods") == 1
  tab.click("S-2 Ɔdɔ Foods")
  expect tab.texts(css(".details dd")) == ["OF-9", "Volta Star", "BL-77", "8 Jan 2027"]
  expect tab.texts(css(".sent small")) == ["Lot 2 · WB-2 · Numbered 101–150"]
  tab.click("Back to Sailed")
  expect tab.value(css("input[type=search]")) == "foods"
}

test "among 100 sailed shipments, a waybill finds the one that its correction has flagged" {
  set_time_limit(180s)
  tab = open_book(busy_season())
  expect bag_totals(tab) == "80,880 bags: 80,000 sailed, 800 in shipments, 0 waiting, 80 in stock"
  correct(tab, 345, "Moisture (%)", "12.1")
  expect sailed_rows(tab)[0] == "S-100 Amstel|C-100|Volta Star BL-77|5 Jan 2027|800|Issue 1|"
  expect rows_found(tab, "wb-345") == 1
  expect sailed_rows(tab)
    == ["S-35 Amstel|C-35|Volta Star BL-77|5 Jan 2027|800|Issue 1|Warn the buyer Average moisture"]
}

test "clicking and typing at random in a book with sailings breaks nothing" {
  set_time_limit(120s)
  tab = open_book(three_issues())
  tab.click(role(:tab, "Sailed"))
  tab.run_random_steps(40)
}

test "Sailed and a sailing's details fit a phone, under a masthead of two rows" {
  tab = open_book(three_issues())
  tab.resize(390, 800)
  correct(tab, 1, "Moisture (%)", "9.9")
  expect sailed_rows(tab).size == 3 and tab.bounding_box(css(".masthead")).height < 90.0
  expect not tab.overflows_horizontally(css("html"))
    and not tab.overflows_horizontally(css(".sailed"))
  tab.click(css("tbody tr:first-child .link"))
  expect tab.is_visible(css(".flag")) and not tab.overflows_horizontally(css(".details"))
}
