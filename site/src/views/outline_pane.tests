import test_tabs { css }
import ../steps { figures, line, open_office }

with test_tabs

test "each line shows the figures and the claims that survive its grouping" {
  tab = open_office()
  expect figures(tab, "lot-1-delivery-1") == "80 | 7.10% | Sefwi Wiawso | I | FT | RA"

  // This certificate is valid today, but not on the shipping date.
  expect figures(tab, "lot-1-delivery-3") == "48 | 7.00% | Bodi | I"

  // (5012 × 7.1 + 4491.5 × 7.3 + 3004 × 7.0) / 12507.5 is 7.148.
  expect figures(tab, "lot-1") == "200 | 7.15% | Western North | I"
  expect figures(tab, "lot-2") == "200 | missing | Western North | II | FT | RA"
  expect figures(tab, "shipment-1") == "400 | missing | Western North | II"
  expect tab.texts(line("shipment-1", "s")) == ["FT", "RA"]
  expect figures(tab, "shipment-2") == "160 | 7.04% | Suhum | I | ORG"
  expect figures(tab, "shipment-3") == "240 | 7.58% | Mixed | II"
  expect figures(tab, "stock") == "329"
  expect figures(tab, "stock-delivery-19") == "38 | 7.60% | Dunkwa | none | RA"
}

test "the outline flags each shipment, and the deliveries that spoil one" {
  tab = open_office()
  expect tab.texts(css(".line .badge")) == ["Breaks contract", "Meets contract", "Breaks contract"]
  expect tab.texts(css(".line.blamed .title"))
    == ["D-03 Boafo Ye Na", "D-05 Nhyira", "D-06 Odo Na Eye", "D-10 Nkosuo"]
}
