import json
import test_tabs { css }
import ../rules/fixtures { certified, loaded, order, sound }
import ../steps { figures, line, open_office }

with test_tabs

test "a shipment lists the claims that it keeps, and who loses it the others" {
  tab = open_office()
  expect tab.texts(css(".details hgroup p"))
    == ["To Amsterdam on 13 Mar 2027 · 400 bags · 25,049.0 kg"]
  expect tab.texts(css(".claim.holds strong")) == ["Western North region", "Grade II or better"]
  expect tab.texts(css(".claim:not(.holds) :is(strong, small)")) == [
    "Juaboso district",
    "Lost to D-01, D-03, D-05, D-06",
    "Grade I",
    "Lost to D-05",
    "Fairtrade certified",
    "Lost to D-03",
    "Rainforest Alliance certified",
    "Lost to D-03",
  ]
}

test "the picture has a sack for each bag, and a pressed claim shows those that lose it" {
  tab = open_office()
  expect (tab.count(css(".sacks i")), tab.count(css(".flagged i"))) == (400, 152)
  tab.click(css(".claim strong", text: "Fairtrade certified"))
  expect tab.texts(css(".flagged small")) == ["D-03"]
  expect tab.is_visible("In red: 48 bags that can't be sold as “Fairtrade certified”.")
  tab.click(css(".claim strong", text: "Fairtrade certified"))
  expect tab.texts(css(".flagged small")) == ["D-03", "D-05", "D-06"]
}

test "a delivery shows its readings, and its certificates as of the shipping date" {
  tab = open_office()
  tab.click("D-03, 48 bags in Lot 1")
  expect tab.is_visible("Certificates on 13 Mar 2027")
  expect tab.texts(css(".certificates :is(small, .badge)"))
    == ["11 Mar 2026 to 10 Mar 2027", "Expired"]
  tab.click(line("lot-2-delivery-6"))
  expect tab.texts(css(".facts dd")) == ["missing", "99.0 per 100 g", "1.0%", "2.7%", "0.7%"]
  expect tab.texts(css(".whereabouts :is(strong, small, .number)"))
    == ["Lot 2", "Numbered 1–64", "64 bags · 3,995.0 kg"]
}

test "a saved certificate with no number certifies nothing" {
  tab = open_office()
  saved = json.encode(loaded(order(10), [certified(sound(10), :organic)]))
  tab.store(:unsent, "book", saved.replace("C-2027-01-01", ""))
  expect figures(tab, "shipment-1") == "10 | 7.00% | Tepa | I"
  tab.click(line("lot-1-delivery-1"))
  expect tab.is_visible("No number") and not tab.is_visible("Valid")
}
