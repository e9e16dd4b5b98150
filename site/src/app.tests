import json
import test_tabs { css, open_blank_tab, wait }
import ./rules/fixtures { certified, loaded, order, sound }
import ./steps { bag_totals, figures, line, open_office, open_own_book, open_saved }

with test_tabs

test "a first visit shows the sample's shipments" {
  tab = open_office()
  expect tab.texts(css(".top .title")) == [
    "S-1 Amstel Cacao",
    "S-2 Kitano Chocolate",
    "S-3 Elbe Grinders",
    "Lots without a shipment",
    "Unassigned stock",
  ]
}

test "a phone shows the outline or the details, and both fit it" {
  tab = open_office()
  tab.resize(390, 800)
  expect not tab.is_visible(css(".details")) and not tab.overflows_horizontally(css("html"))
  tab.click(line("shipment-1"))
  expect tab.texts(css("h2")) == ["S-1 Amstel Cacao"]
  expect not tab.overflows_horizontally(css(".details"))
  tab.click("Back to the outline")
  expect tab.is_visible(line("lot-1"))
}

test "two tabs keep each other's moves, and Undo can't erase the other's" {
  (first, second) = (open_office(), open_office())
  first.drag(line("stock-delivery-17"), line("lot-4"))
  second.drag(line("stock-delivery-18"), line("lot-5"))
  for tab in [first, second] {
    expect bag_totals(tab) == "1,229 bags: 864 in shipments, 152 waiting, 213 in stock"
  }

  expect first.is_disabled("Undo") and second.is_enabled("Undo")
}

test "a move of bags that another tab has just taken is refused, and leaves no empty lot" {
  tab = open_office()
  var book = loaded(order(10), [], [sound(10)])
  tab.store(:unsent, "book", json.encode(book))
  book.move_bags(1, 4, :stock, :lot(1))
  tab.store(:unsent, "book", json.encode(book), is_heard: false)
  tab.drag(line("stock-delivery-1"), line("waiting"))
  expect tab.is_visible("There aren't that many bags there.")
  expect tab.stored(:unsent, "book") == json.encode(book)
  expect tab.count(line("lot-2")) == 0 and tab.is_disabled("Undo")
}

test "a certificate in stock lapses while the page is open overnight" {
  tab = open_blank_tab()
  tab.set_time_zone("Pacific/Kiritimati")  // It's 11 at night there.
  tab.resize(1440, 900)
  tab.visit("/")
  ending = certified(sound(10), :organic, until: "2027-03-01")
  tab.store(:unsent, "book", json.encode(loaded(order(10), [], [ending])))
  expect figures(tab, "stock-delivery-1") == "10 | 7.00% | Tepa | I | ORG"
  wait(62m)
  expect figures(tab, "stock-delivery-1") == "10 | 7.00% | Tepa | I"
}

test "a book that was saved with a repeated waybill still opens, and says so until it's mended" {
  tab = open_office()
  saved = json.encode(loaded(order(10), [sound(10)], [sound(5)]))
  tab.store(:unsent, "book", saved.replace("WB-2", "WB-1"))
  expect bag_totals(tab) == "15 bags: 10 in shipments, 0 waiting, 5 in stock"
  expect tab.has_text(css(".notice"), "D-02 has the same waybill as D-01.")
  tab.click(line("stock-delivery-2"))
  tab.click("Edit")
  tab.type("Waybill", "WB-2")
  tab.click("Save")
  expect tab.count(css(".notice")) == 0 and tab.stored(:unsent, "book") == saved
}

test "a book that was saved with a slipped decimal point still opens, and says so until it's mended" {
  tab = open_saved(json.encode(loaded(order(80), [sound(80)])).replace("5000.0", "50120.0"))
  expect tab.has_text(css(".notice"), "D-01 has bags that don't average from 50 to 75 kg.")
  tab.click(line("lot-1-delivery-1"))
  tab.click("Edit")
  tab.type("Net weight (kg)", "5012.0")
  tab.click("Save")
  expect tab.count(css(".notice")) == 0 and tab.is_visible("80 bags · 5,012.0 kg")
}

// The page saved this when it still took 0 for a reading. D-01 has no defects.
const book_with_zero = `{"holdings":[[1,{"delivery":{"waybill":"WB-1","society":"Nkabom",`
  + `"district":"Tepa","received":"2027-01-04","bags":100,"weight":6250.0,"readings":[`
  + `["moisture",0.0],["bean_count",0.0],["mouldy",0.0],["slaty",0.0],["other_defects",0.0]],`
  + `"certificates":[]},"runs":[{"bags":100,"place":{"lot":1}}]}],[2,{"delivery":{`
  + `"waybill":"WB-2","society":"Nkabom","district":"Tepa","received":"2027-01-04","bags":100,`
  + `"weight":6250.0,"readings":[["moisture",8.0]],"certificates":[]},`
  + `"runs":[{"bags":100,"place":{"lot":1}}]}]],"lots":[[1,{"shipment":1}]],"shipments":[[1,{`
  + `"buyer":"Amstel","reference":"C-1","destination":"Amsterdam","ships_on":"2027-02-01",`
  + `"contract":{"bags":200,"limits":[["moisture",7.5]],"districts":[],"schemes":[]}}]],`
  + `"last_delivery":2,"last_lot":1,"last_shipment":1}`

test "a moisture of 0 is a missing reading, whether it was saved or is typed" {
  tab = open_saved(book_with_zero)
  if each(false, true) {
    tab.click(line("lot-1-delivery-1"))
    tab.click("Edit")
    tab.type("Moisture (%)", "0")
    tab.click("Save")
    tab.click(line("shipment-1"))
  }

  expect tab.texts(css(".details header .badge")) == ["Reading missing"]
  expect figures(tab, "shipment-1") == "200 | missing | Tepa | none"
  expect tab.texts(css(".spoiler :is(h4 button, .faults li)"))[..2]
    == ["D-01 Nkabom", "It has no reading for moisture."]
  expect figures(tab, "lot-1-delivery-1") == "100 | missing | Tepa | I"
  tab.click(line("lot-1-delivery-1"))
  expect tab.texts(css(".facts dd")) == ["missing", "missing", "0.0%", "0.0%", "0.0%"]
  expect tab.count(css(".notice")) == 0
}

test "the help gives the limits of each grade" {
  tab = open_office()
  tab.click("Help")
  expect tab.is_visible("Grade II allows 4.0% mouldy, 8.0% slaty and 6.0% other.")
}

test "after a move is undone, the same delivery is still selected" {
  tab = open_office()
  tab.drag(line("stock-delivery-17"), line("lot-4"))
  tab.click("Undo")
  expect tab.texts(css("h2")) == ["D-17 Adwuma Pa"]
}

test "clicking and typing at random breaks nothing" {
  set_time_limit(120s)
  tab = if each(true, false) { open_office() } else { open_own_book() }
  tab.run_random_steps(40)
}
