import test_tabs { css }
import ../steps { bag_totals, figures, line, open_office }

with test_tabs

test "each line shows the figures and the claims that survive its grouping" {
  tab = open_office()
  expect figures(tab, "lot-1-delivery-1") == "80 | 7.10% | Sefwi Wiawso | I | FT | RA"

  // This certificate is valid today, but not on the shipping date.
  expect figures(tab, "lot-1-delivery-3") == "48 | 7.00% | Bodi | I"

  // (5012 × 7.1 + 4491.5 × 7.3 + 3004 × 7.0) / 12507.5 is 7.148.
  expect figures(tab, "lot-1") == "200 | 7.15% | Western North | I"
  expect figures(tab, "lot-2") == "200 | missing | Western North | II | FT | RA"
  expect figures(tab, "shipment-1") == "400 | missing | Western North | II"
  expect tab.texts(line("shipment-1", "s")) == ["FT", "RA"]
  expect figures(tab, "shipment-2") == "160 | 7.04% | Suhum | I | ORG"
  expect figures(tab, "shipment-3") == "240 | 7.58% | Mixed | II"
  expect figures(tab, "stock") == "329"
  expect figures(tab, "stock-delivery-19") == "38 | 7.60% | Dunkwa | none | RA"
}

test "the outline flags each shipment, and the deliveries that spoil one" {
  tab = open_office()
  expect tab.texts(css(".line .badge")) == ["Breaks contract", "Meets contract", "Breaks contract"]
  expect tab.texts(css(".line.blamed .title"))
    == ["D-03 Boafo Ye Na", "D-05 Nhyira", "D-06 Odo Na Eye", "D-10 Nkosuo"]
}

test "a delivery that's dragged into a lot can cost it a claim, and Undo gives that back" {
  tab = open_office()
  tab.drag(line("stock-delivery-17"), line("lot-3"))
  expect figures(tab, "shipment-2") == "224 | 6.94% | Mixed | I"
  expect bag_totals(tab) == "1,229 bags: 864 in shipments, 100 waiting, 265 in stock"
  tab.press("ctrl+z")
  expect figures(tab, "shipment-2") == "160 | 7.04% | Suhum | I | ORG"
  expect tab.is_disabled("Undo")
  tab.click("Redo")
  tab.reload()
  expect figures(tab, "shipment-2") == "224 | 6.94% | Mixed | I"
}

test "a lot's certificates are judged again when it leaves its shipment" {
  tab = open_office()
  tab.drag(line("lot-1"), line("waiting"))
  expect figures(tab, "lot-1") == "200 | 7.15% | Western North | I | FT"
  tab.drag(line("lot-1"), line("lot-4"))
  expect tab.texts(line("shipment-3", ".bags")) == ["440"]
  expect figures(tab, "lot-1") == "200 | 7.15% | Western North | I"
  tab.drag(line("lot-1"), line("stock"))
  expect bag_totals(tab) == "1,229 bags: 600 in shipments, 100 waiting, 529 in stock"
}

test "a delivery that's dropped on a shipment gets a new lot" {
  tab = open_office()
  tab.drag(line("stock-delivery-18"), line("shipment-3"))
  expect tab.texts(line("lot-6", ".bags")) == ["52"]
  expect tab.texts(line("shipment-3", ".bags")) == ["292"]
}

test "Escape cancels a drag" {
  tab = open_office()
  tab.point_at(line("stock-delivery-17"), 10.0, 8.0)
  tab.pointer_down()
  tab.point_at(line("lot-3"), 10.0, 8.0)
  tab.press("escape")
  tab.pointer_up()
  expect tab.texts(line("lot-3", ".bags")) == ["160"] and tab.is_disabled("Undo")
}
