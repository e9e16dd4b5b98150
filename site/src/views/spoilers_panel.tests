import test_tabs { css }
import ../rules/delivery { BagCount }
import ../rules/fixtures { certified, loaded, order, over_both_averages, sound }
import ../steps { bag_totals, figures, line, open_book, open_office }

with test_tabs

test "the plan mends the contract, brings back its claims, and is one step to undo" {
  tab = open_office()
  before = bag_totals(tab)
  expect tab.texts(css(".plan :is(strong, li)")) == [
    "3 swaps with stock would meet the contract.",
    "64 bags of D-06 for D-16",
    "48 bags of D-03 for D-14",
    "40 bags of D-05 for D-15",
  ]
  tab.click("Make 3 swaps")
  expect figures(tab, "shipment-1") == "400 | 7.17% | Western North | I | FT | RA"
  expect tab.texts(css(".details header .badge")) == ["Meets contract"]
  expect bag_totals(tab) == before
  tab.click("Undo")
  expect tab.count(css(".spoiler")) == 3
}

test "an offer says what it mends and what it loses" {
  tab = open_office()
  tab.click(line("shipment-3"))

  // The cargo is 1,170.6 kg·% too wet, and each bag that's swapped for D-17 takes off 81.4.
  expect tab.texts(css(".offer :is(span, small)"))[..2]
    == ["15 bags of D-17 Adwuma Pa", "Mends Average moisture"]
  tab.drag(line("lot-4-delivery-11"), line("lot-5"))
  tab.click(line("shipment-3"))
  expect tab.texts(css(".offer .warning"))[0] == "Loses Rainforest Alliance certified"
  expect tab.texts(css(".plan:not(.filling) .warning")) == ["Loses Rainforest Alliance certified"]
}

test "a double click makes one swap, though another offer moves under the pointer" {
  tab = open_office()
  tab.double_click("Swap 48 bags of D-03 for D-14")
  expect tab.texts(css(".spoiler h4 button")) == ["D-05 Nhyira", "D-06 Odo Na Eye"]
  expect tab.texts(line("stock-delivery-14", ".bags")) == ["12"]
  tab.click("Undo")
  expect tab.is_disabled("Undo")
}

test "with no suitable stock, the page says so" {
  tab = open_office()
  tab.drag(line("stock-delivery-17"), line("lot-3"))
  tab.click(line("shipment-2"))
  expect tab.is_visible("It's from Tepa, which the contract doesn't allow.")
  expect tab.is_visible("No swap that would help by itself was found in the stock.")
}

test "a shortened search says so, names every spoiler, and looks for any other's swaps when asked" {
  set_time_limit(180s)
  tab = open_book(over_both_averages(126, 748))
  expect tab.texts(css(".shortened"))
    == ["With so many deliveries, the search for swaps covered only 250 of these 252."]
  expect tab.count(css(".spoiler")) == 252 and tab.count(css(".spoiler"), showing: "Look for") == 2
  last = ".spoiler:last-child"
  expect tab.count(css("{last} .offer")) == 0
  tab.click(css("{last} p button"))
  expect tab.texts(css("{last} .offer span"))
    == ["60 bags of D-253 Nkabom", "60 bags of D-254 Nkabom", "60 bags of D-255 Nkabom"]
}

// What the page says of 80 uncertified bags for an order of 75 Fairtrade, with this many in stock.
fn advice_with(fairtrade_bags: BagCount) -> List<Text> {
  var shipment = order(75)
  shipment.contract.schemes = [:fairtrade]
  tab = open_book(loaded(shipment, [sound(80)], [certified(sound(fairtrade_bags), :fairtrade)]))
  tab.texts(css("p.plan, .plan :is(strong, li)"))
}

test "a plan for a shipment that's over its count promises no more than it does" {
  over = "This shipment is 5 bags over. Choose a delivery, and move some of it out."
  expect advice_with(80)
    == [over, "1 swap with stock would meet every term but the count.", "80 bags of D-01 for D-02"]
  expect advice_with(30) == [
    over,
    "1 swap with stock would help, but not meet the contract.",
    "30 bags of D-01 for D-02",
  ]
}
