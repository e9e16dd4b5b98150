import test_tabs { css }
import ../steps { begin_shipment, line, open_own_book }

with test_tabs

test "a new shipment is filled from stock, with the uncertified cocoa first" {
  tab = open_own_book()
  begin_shipment(tab, bags: "100")
  tab.click("Save")
  expect tab.texts(css(".filling p")) == ["Stock can supply 100 bags, from D-17, D-14."]
  tab.click("Add them as a lot")
  expect tab.texts(line("lot-6-delivery-14", ".bags")) == ["36"]
  expect tab.texts(line("shipment-4", ".badge")) == ["Meets contract"]
}

test "stock that's untested or out of limits is left, even if the shipment stays short" {
  tab = open_own_book()
  begin_shipment(tab, bags: "300")
  tab.click("Save")
  tab.drag(line("stock-delivery-17"), line("shipment-4"))
  tab.click(line("shipment-4"))
  tab.click("Add them as a lot")
  expect tab.texts(css(".filling :is(strong, p)"))
    == ["This shipment is 61 bags short.", "No stock that suits its contract was found."]
}

test "a filling says first which claims it would cost" {
  tab = open_own_book()
  begin_shipment(tab, bags: "100")
  tab.click("Save")
  tab.drag(line("stock-delivery-14"), line("shipment-4"))
  tab.click(line("shipment-4"))
  expect tab.texts(css(".filling :is(p, .warning)"))
    == ["Stock can supply 40 bags, from D-15.", "Loses Juaboso district"]
}
