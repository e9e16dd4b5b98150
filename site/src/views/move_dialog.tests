import test_tabs { css, role }
import ../steps { bag_totals, line, open_office }

with test_tabs

test "a split warns of the claims that it costs, and keeps every bag and kilogram" {
  tab = open_office()
  tab.click(line("stock-delivery-17"))
  tab.click("Move or split")
  tab.type("Bags to move", "21")
  tab.type("To", "Lot 3 in S-2")
  expect tab.texts(css(".cost"))
    == ["Lot 3 would lose: Suhum district, Eastern region, Organic certified."]
  tab.click("Move bags")
  expect tab.texts(css(".whereabouts :is(strong, button, small, .number)")) == [
    "Lot 3",
    "Numbered 1–21",
    "21 bags · 1,309.8 kg",
    "Unassigned stock",
    "Numbered 22–64",
    "43 bags · 2,682.2 kg",
  ]
  expect tab.is_visible("64 bags · 3,992.0 kg")
  expect bag_totals(tab) == "1,229 bags: 821 in shipments, 100 waiting, 308 in stock"
}

test "a move needs a place, and a count of bags that are there" {
  tab = open_office()
  tab.click(line("stock-delivery-17"))
  tab.click("Move or split")
  tab.click("Move bags")
  expect tab.is_visible("Choose where the bags go.")
  tab.type("To", "A new lot without a shipment")
  for count in ["65", "0", "-3", "2.5", ""] {
    tab.type("Bags to move", count)
    tab.click("Move bags")
    expect tab.is_visible("Enter a whole number of bags from 1 to 64.")
  }

  tab.click("Cancel")
  expect tab.is_disabled("Undo")
}

test "Move lot offers each place but the one that the lot is in" {
  tab = open_office()
  places: List<Text> = [
    "S-1 Amstel Cacao",
    "S-2 Kitano Chocolate",
    "S-3 Elbe Grinders",
    "No shipment",
  ]
  tab.click(line("lot-1"))
  for at, here in places {
    tab.click("Move lot")
    expect places.filter(place => tab.is_disabled(role(:menuitem, place))) == [here]
    tab.click(role(:menuitem, places[(at + 1) % places.size]))
  }
}

test "a lot can be moved and broken up without dragging" {
  tab = open_office()
  tab.click(line("lot-5"))
  tab.click("Move lot")
  tab.click(role(:menuitem, "S-3 Elbe Grinders"))
  expect tab.texts(line("shipment-3", ".bags")) == ["340"]
  tab.click("Break up")
  expect bag_totals(tab) == "1,229 bags: 800 in shipments, 0 waiting, 429 in stock"
}

test "the warning goes by the shipping date of the place that the bags would go to" {
  tab = open_office()
  tab.click(line("lot-1-delivery-3"))
  tab.click("Move or split")
  tab.type("To", "Lot 2 in S-1")
  expect tab.texts(css(".cost"))
    == ["Lot 2 would lose: Fairtrade certified, Rainforest Alliance certified."]
}

test "a move into an empty lot warns of what its shipment would lose" {
  tab = open_office()
  tab.drag(line("stock-delivery-17"), line("shipment-2"))
  tab.drag(line("lot-6-delivery-17"), line("stock"))
  tab.click("Move or split")
  tab.type("To", "Lot 6 in S-2")
  expect tab.texts(css(".cost"))
    == ["S-2 Kitano Chocolate would lose: Suhum district, Eastern region, Organic certified."]
}

test "a move's warning goes when another tab breaks up the lot that it was about" {
  (first, second) = (open_office(), open_office())
  first.click(line("stock-delivery-17"))
  first.click("Move or split")
  first.type("To", "Lot 3 in S-2")
  expect first.count(css(".cost")) == 1
  second.drag(line("lot-3"), line("stock"))
  first.click("Move bags")
  expect first.count(css(".cost")) == 0 and first.is_visible("Choose where the bags go.")
}
