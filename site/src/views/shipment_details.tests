import test_tabs { css }
import ../steps { line, open_office }

with test_tabs

test "each term has its limit, its figure and its verdict" {
  tab = open_office()
  expect tab.texts(css(".terms :is(b, .wanted, .found, .badge)"))
      .chunks(4)
      .map(row => row.join(" | "))
    == [
      "Bags | 400 | 400 | Pass",
      "Average moisture | ≤ 7.5% | missing | Unknown",
      "Highest moisture | ≤ 8.0% | 8.60% or more | Fail",
      "Bean count | ≤ 100.0 per 100 g | 96.64 per 100 g | Pass",
      "Mouldy beans | ≤ 3.0% | 3.70% | Fail",
      "Slaty beans | ≤ 3.0% | 2.70% | Pass",
      "Other defects | ≤ 3.0% | 1.30% | Pass",
      "District | Bodi, Juaboso, Sefwi Wiawso | 400 of 400 bags | Pass",
      "Fairtrade | Valid on 13 Mar 2027 | 352 of 400 bags | Fail",
      "Received | By 13 Mar 2027 | 400 of 400 bags | Pass",
    ]
}

test "the plot puts each delivery and the average on the right side of the limit" {
  tab = open_office()
  tab.click(line("shipment-3"))

  // The readings are 7.3, 8.0 and 7.5, the limit is 7.5 and the average is 7.58.
  for at, expected in ["39", "114", "60"] {
    expect tab.attribute(css("[data-limit=moisture] circle:nth-of-type({at + 1})"), "cx")
      == expected
  }

  expect tab.attribute(css("[data-limit=moisture] path"), "d") == "M68 16l4 7h-8z"
}

test "the deliveries that spoil a contract are named, with their reasons" {
  tab = open_office()
  expect tab.texts(css(".spoiler :is(h4 button, .faults li)")) == [
    "D-03 Boafo Ye Na",
    "Its Fairtrade certificate ends on 10 Mar 2027, before the shipping date.",
    "D-05 Nhyira",
    "Moisture: 8.6%, over the limit of 8.0%.",
    "Mouldy beans: 3.7%, over the limit of 3.0%.",
    "D-06 Odo Na Eye",
    "It has no reading for moisture.",
  ]
  tab.click(line("shipment-2"))
  expect tab.count(css(".spoiler")) == 0
  tab.click(line("lot-4-delivery-10"))
  expect tab.texts(css(".faults li")) == ["Moisture: 8.0%, which pulls the average over 7.5%."]
}

test "a lot shows its own averages and worst values" {
  tab = open_office()
  tab.click(line("lot-5"))
  expect tab.texts(css(".facts dd"))
    == ["—", "—", "7.29%", "7.40%", "99.76 per 100 g", "2.00%", "2.30%", "1.30%"]
}

test "the verdicts stay in view on a small laptop" {
  tab = open_office()
  for width in [1280, 1024, 900] {
    tab.resize(width, 700)
    expect not tab.overflows_horizontally(css(".terms"))
  }
}
