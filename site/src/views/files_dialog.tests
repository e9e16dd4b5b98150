import test_tabs { css }
import ../steps {
  bag_totals, choose_backup, download_backup, figures, import_sheet, line, open_office,
  open_own_book, restore, start_empty_book,
}

with test_tabs

test "a spreadsheet's deliveries are added once, however often it's dropped" {
  tab = open_own_book()
  sheet = spreadsheet.template()
    + "WB-9,Ebenezer,kade,2027-02-27,16,1000,7.4,98,1,5,1,,,,,,,GH-9,2027-01-01,2027-12-31"
  for _ in 0..2 { import_sheet(tab, sheet) }
  expect tab.is_visible("Nothing was added. Line 2: Waybill WB-9 is already in the book.")
  tab.click("Close")
  expect figures(tab, "stock-delivery-20") == "16 | 7.40% | Kade | II | ORG"
  expect bag_totals(tab).starts_with("1,245 bags")
}

test "a backup brings back an emptied book, but one that's a bag out is refused" {
  tab = open_office()
  tab.click("Make 3 swaps")
  backup = download_backup(tab)
  start_empty_book(tab)
  expect bag_totals(tab) == "0 bags: 0 in shipments, 0 waiting, 0 in stock"
  choose_backup(tab, backup.replace(`"bags":12,`, `"bags":13,`))
  expect tab.is_visible("That file isn't a backup from this page, or it's damaged.")
  restore(tab, backup)
  expect figures(tab, "shipment-1") == "400 | 7.17% | Western North | I | FT | RA"
}

test "a backup that was edited into something that no form would take is refused, with the reason" {
  tab = open_office()
  backup = download_backup(tab)
  edits = [
    ("WB-48223", "WB-48210", "D-02 has the same waybill as D-01."),
    (`["moisture",8.6]`, `["moisture",900]`, "D-05 has a reading of 900.0% for moisture."),
    ("GH-3174", "", "D-03 has no number on its Fairtrade certificate."),
  ]
  for (was, edited, reason) in edits {
    choose_backup(tab, backup.replace(was, edited))
    expect tab.is_visible("That backup wasn't restored. {reason}")
    expect not tab.is_visible("Replace") and tab.stored(:unsent, "book") is none
  }
}

test "a spreadsheet is taken only by itself, and only in UTF-8" {
  tab = open_office()
  start_empty_book(tab)
  tab.click("Files")
  (start, end) =
    ("waybill;society;district;received;bags;net_kg\nWB-1;Caf", ";Tepa;2027-01-03;80;5000")
  for name in ["one.csv", "two.csv"] { tab.add_file(name, "text/csv", "{start}é{end}".bytes) }
  tab.add_file("windows.csv", "text/csv", concat([start.bytes, [0xe9], end.bytes]))
  tab.drop_files(css(".drop-zone"), ["one.csv", "two.csv"])
  expect tab.texts(css(".problem")) == ["Add one file at a time."]
  tab.drop_files(css(".drop-zone"), ["windows.csv"])
  expect tab.texts(css(".problem"))
    == ["Nothing was added. Save the sheet as “CSV UTF-8”, and try again."]
  tab.drop_files(css(".drop-zone"), ["one.csv"])
  expect tab.texts(line("stock-delivery-1")) == ["D-01 Café"]
  expect bag_totals(tab) == "80 bags: 0 in shipments, 0 waiting, 80 in stock"
}
