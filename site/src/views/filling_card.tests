import json
import test_tabs { css }
import ../rules/contract { Shipment }
import ../rules/delivery { Delivery }
import ../rules/fixtures { day, limited, loaded, order, reading, sound }
import ../steps { begin_shipment, figures, line, open_own_book, open_saved }

with test_tabs

test "a new shipment is filled from stock, with the uncertified cocoa first" {
  tab = open_own_book()
  begin_shipment(tab, bags: "100")
  tab.click("Save")
  expect tab.texts(css(".filling p")) == ["Stock can supply 100 bags, from D-17, D-14."]
  tab.click("Add them as a lot")
  expect tab.texts(line("lot-6-delivery-14", ".bags")) == ["36"]
  expect tab.texts(line("shipment-4", ".badge")) == ["Meets contract"]
}

test "stock that's untested or out of limits is left, even if the shipment stays short" {
  tab = open_own_book()
  begin_shipment(tab, bags: "300")
  tab.click("Save")
  tab.drag(line("stock-delivery-17"), line("shipment-4"))
  tab.click(line("shipment-4"))
  tab.click("Add them as a lot")
  expect tab.texts(css(".filling :is(strong, p)"))
    == ["This shipment is 61 bags short.", "No stock that suits its contract was found."]
}

test "a filling says first which claims it would cost" {
  tab = open_own_book()
  begin_shipment(tab, bags: "100")
  tab.click("Save")
  tab.drag(line("stock-delivery-14"), line("shipment-4"))
  tab.click(line("shipment-4"))
  expect tab.texts(css(".filling :is(p, .warning)"))
    == ["Stock can supply 40 bags, from D-15.", "Loses Juaboso district"]
}

test "cocoa that's received after the shipping date isn't offered, and spoils the contract" {
  shipment = Shipment { ..limited(order(100), :moisture, 7.5), ships_on: day("2027-01-18") }
  late = Delivery { ..sound(100), received: day("2027-01-19") }
  tab = open_saved(json.encode(loaded(shipment, [], [late])))
  expect tab.texts(css(".filling p")) == ["No stock that suits its contract was found."]
  tab.drag(line("stock-delivery-1"), line("lot-1"))
  tab.click(line("shipment-1"))
  expect tab.texts(css(".details header .badge")) == ["Breaks contract"]
  expect tab.texts(css(".spoiler :is(h4 button, .faults li)"))
    == ["D-01 Nkabom", "It was received on 19 Jan 2027, after the shipping date."]
  tab.click("Packing list")
  expect tab.texts(css(".draft")) == ["DRAFT. These terms of the contract aren't met: Received."]
  tab.click("Close")
  tab.click("Edit contract")
  tab.type("Shipping date", "2027-01-19")
  tab.click("Save")
  expect tab.texts(css(".details header .badge")) == ["Meets contract"]
}

test "as much damp cocoa is taken as the dry can carry" {
  stock = [reading(sound(100), :moisture, 7.2), reading(sound(150), :moisture, 7.8)]
  tab = open_saved(json.encode(loaded(limited(order(250), :moisture, 7.5), [], stock)))
  expect tab.texts(css(".filling p")) == ["Stock can supply 200 bags, from D-01, D-02."]
  tab.click("Add them as a lot")
  expect figures(tab, "lot-2-delivery-1") == "100 | 7.20% | Tepa | I"
  expect figures(tab, "lot-2-delivery-2") == "100 | 7.80% | Tepa | I"
  expect figures(tab, "shipment-1") == "200 | 7.50% | Tepa | I"
  expect tab.texts(css(".details header .badge")) == ["50 bags short"]
  expect tab.texts(css(".filling p")) == ["No stock that suits its contract was found."]
}
