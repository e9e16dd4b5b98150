import test_tabs { css, in_row, role }
import ../steps { figures, open_office }

with test_tabs

test "a waybill is traced to its row, and from there to the outline" {
  tab = open_office()
  tab.click(role(:tab, "Deliveries"))
  tab.type(css("input[type=search]"), "48275")
  expect tab.texts(css("tbody td"))[1..].join("|")
    == "D-06 Odo Na Eye|WB-48275|Bodi|Lot 2|15 Feb 2027|64|3,995.0 kg|missing|99.0|1.0|2.7|0.7|FT RA"
  tab.click(css("tbody button"))
  expect tab.texts(css("h2")) == ["D-06 Odo Na Eye"]
}

test "ticked stock becomes a lot, but bags that are in a lot don't" {
  tab = open_office()
  tab.click(role(:tab, "Deliveries"))
  for name in ["D-14 Ahoto", "D-15 Emmanuel", "D-01 Nkabom"] {
    tab.click(in_row(name, role(:checkbox)))
  }

  expect tab.is_disabled("Some are in a lot already")
  tab.click(in_row("D-01 Nkabom", role(:checkbox)))
  tab.click("Make a lot of 105 bags")
  expect tab.is_disabled("Tick stock to make a lot")
  tab.click(role(:tab, "Outline"))
  expect figures(tab, "lot-6") == "105 | 7.13% | Western North | I | FT | RA"
}

test "at 1440 by 900, “D-03 Boafo Ye Na” takes one line" {
  tab = open_office()
  tab.resize(1440, 900)
  tab.click(role(:tab, "Deliveries"))
  one_line = tab.bounding_box(css("tbody button", text: "D-02 Adom")).height
  expect one_line < 30.0
  expect tab.bounding_box(css("tbody button", text: "D-03 Boafo Ye Na")).height == one_line
}

// The test's browser draws no scroll bar, so the narrower window stands for one that has it.
test "each of the sample's names takes one line, with every column in view" {
  tab = open_office()
  width = each(1440, 1420)
  tab.resize(width, 900)
  tab.click(role(:tab, "Deliveries"))
  names = tab.texts(css("tbody button"))
  expect names.size == 19 and tab.texts(css("th")).count(it => it != "") == 13
  expect names.filter(name => tab.bounding_box(css("tbody button", text: name)).height > 30.0) == []
  last = tab.bounding_box(css("tbody tr:first-child .marks"))
  expect last.x + last.width <= F64(width) and not tab.overflows_horizontally(css(".data-table"))
}
