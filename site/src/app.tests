import test_tabs { css, open_tab }

with test_tabs

test "a first visit shows the sample's shipments" {
  tab = open_tab("/")
  expect tab.texts(css(".top .title")) == [
    "S-1 Amstel Cacao",
    "S-2 Kitano Chocolate",
    "S-3 Elbe Grinders",
    "Lots without a shipment",
    "Unassigned stock",
  ]
}
