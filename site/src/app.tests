import test_tabs { css }
import ./steps { line, open_office, bag_totals }

with test_tabs

test "a first visit shows the sample's shipments" {
  tab = open_office()
  expect tab.texts(css(".top .title")) == [
    "S-1 Amstel Cacao",
    "S-2 Kitano Chocolate",
    "S-3 Elbe Grinders",
    "Lots without a shipment",
    "Unassigned stock",
  ]
}

test "a phone shows the outline or the details, and both fit it" {
  tab = open_office()
  tab.resize(390, 800)
  expect not tab.is_visible(css(".details")) and not tab.overflows_horizontally(css("html"))
  tab.click(line("shipment-1"))
  expect tab.texts(css("h2")) == ["S-1 Amstel Cacao"]
  expect not tab.overflows_horizontally(css(".details"))
  tab.click("Back to the outline")
  expect tab.is_visible(line("lot-1"))
}

test "two tabs keep each other's moves, and Undo can't erase the other's" {
  (first, second) = (open_office(), open_office())
  first.drag(line("stock-delivery-17"), line("lot-4"))
  second.drag(line("stock-delivery-18"), line("lot-5"))
  for tab in [first, second] {
    expect bag_totals(tab) == "1,229 bags: 864 in shipments, 152 waiting, 213 in stock"
  }

  expect first.is_disabled("Undo") and second.is_enabled("Undo")
}
