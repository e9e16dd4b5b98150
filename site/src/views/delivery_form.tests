import test_tabs { BrowserTab, css, role }
import ../steps { bag_totals, figures, line, open_office, open_own_book }

with test_tabs

fn begin_delivery(tab: BrowserTab) {
  tab.click("New delivery")
  tab.type("Waybill", "WB-7")
  tab.type("Society", "Ebenezer")
  tab.type(css("#district"), " tepa")
  tab.press("tab")
  tab.type(role(:field, "Bags"), "16")
  tab.type("Net weight (kg)", "1,000")
}

fn problem_on_saving(tab: BrowserTab) -> Text {
  tab.click("Save")
  tab.texts(css(".problem")).join("")
}

test "a new delivery goes to stock, and its blank readings stay missing" {
  tab = open_own_book()
  begin_delivery(tab)
  tab.double_click("Save")
  expect figures(tab, "stock-delivery-20") == "16 | missing | Tepa | none"
  expect tab.texts(css("h2")) == ["D-20 Ebenezer"]
  expect bag_totals(tab) == "1,245 bags: 800 in shipments, 100 waiting, 345 in stock"
}

test "Enter in an empty District picks none" {
  tab = open_own_book()
  begin_delivery(tab)
  tab.type(css("#district"), "")
  expect tab.is_visible(role(:option, "Agona"))
  tab.press("enter")
  expect tab.value(css("#district")) == "" and tab.has_text(css(".problem"), "District")
}

test "a mistake is explained, and a form that's given up leaves nothing behind" {
  tab = open_own_book()
  begin_delivery(tab)
  tab.type("Moisture (%)", "7,5")
  expect problem_on_saving(tab).starts_with("Moisture must be a number from 0 to 100")
  tab.type("Moisture (%)", "7.5")
  tab.click("Add a certificate")
  expect problem_on_saving(tab) == "The Fairtrade certificate's number can't be blank."
  tab.type("Number", "GH-1")
  tab.type("Valid from", "2027-05-01")
  tab.type("Valid until", "2027-04-30")
  expect problem_on_saving(tab) == "The Fairtrade certificate ends before it starts."
  tab.click("Remove certificate 1")
  tab.type("Waybill", "wb-48210 ")
  expect problem_on_saving(tab) == "Waybill wb-48210 is already in the book."
  tab.click("Cancel")
  expect tab.is_disabled("Undo")
  tab.click("New delivery")
  expect tab.value("Waybill") == ""
}

test "entering a reading and renewing a certificate clear those deliveries" {
  tab = open_office()
  for (id, field, text) in [
    ("lot-2-delivery-6", "Moisture (%)", "7.2"),
    ("lot-1-delivery-3", "Valid until", "2027-03-13"),
  ] {
    tab.click(line(id))
    tab.click("Edit")
    tab.type(field, text)
    tab.click("Save")
  }

  expect tab.texts(css(".line.blamed .title")) == ["D-05 Nhyira", "D-10 Nkosuo"]
  expect figures(tab, "shipment-1") == "400 | 7.32% | Western North | II | FT"
}

test "a form doesn't bring back a certificate that another tab has withdrawn" {
  (first, second) = (open_office(), open_office())
  for tab in [first, second] {
    tab.click(line("lot-3-delivery-8"))
    tab.click("Edit")
  }

  second.click("Remove certificate 1")
  second.click("Save")
  expect problem_on_saving(first).starts_with("Another tab has changed this")
  expect figures(second, "shipment-2") == "160 | 7.04% | Suhum | I"
}

test "deleting a delivery asks first" {
  tab = open_office()
  tab.click(line("lot-3-delivery-8"))
  tab.click("Delete delivery")
  tab.click("Cancel")
  expect tab.is_disabled("Undo")
  tab.click("Delete delivery")
  tab.click("Delete")
  expect bag_totals(tab) == "1,159 bags: 730 in shipments, 100 waiting, 329 in stock"
  expect tab.texts(line("shipment-2", ".badge")) == ["70 bags short"]
}

test "in a short window, a mistake shows without scrolling" {
  tab = open_own_book()
  tab.resize(390, 500)
  tab.click("New delivery")
  tab.press_in("Waybill", "enter")
  message = tab.bounding_box(css(".problem"))
  expect message.y + message.height <= 500.0
}

test "a weight is taken only if the bags average from 50 to 75 kg" {
  tab = open_own_book()
  begin_delivery(tab)
  tab.type(role(:field, "Bags"), "80")
  for weight in ["50120", "3,999.9", "6,000.1"] {
    tab.type("Net weight (kg)", weight)
    expect problem_on_saving(tab)
      == "Net weight must be a number from 4,000 to 6,000, with at most one decimal place. "
        + "Bags must average from 50 to 75 kg."
  }

  weight = each("4,000.0", "6,000.0")
  tab.type("Net weight (kg)", weight)
  tab.click("Save")
  expect tab.texts(css(".whereabouts .number")) == ["80 bags · {weight} kg"]
}

test "Escape closes an untouched form, but asks before it drops what was typed" {
  tab = open_own_book()
  tab.click("New delivery")
  tab.press("escape")
  expect tab.count(css("dialog")) == 0
  tab.click("New delivery")
  tab.type("Waybill", "WB-7")
  tab.press("escape")
  expect tab.is_visible("Discard what you've typed?")
  tab.click("Keep editing")
  expect tab.value("Waybill") == "WB-7"
  tab.press("escape")
  tab.click("Discard")
  expect tab.count(css("dialog")) == 0 and tab.is_disabled("Undo")
}
