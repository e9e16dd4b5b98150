import test_tabs { css }
import ../steps { bag_totals, figures, line, open_office, open_own_book }

with test_tabs

test "a spreadsheet's deliveries are added once, however often it's dropped" {
  tab = open_own_book()
  sheet = spreadsheet.template()
    + "WB-9,Ebenezer,kade,2027-02-27,16,1000,7.4,98,1,5,1,,,,,,,GH-9,2027-01-01,2027-12-31"
  tab.add_file("new.csv", "text/csv", sheet.bytes)
  for _ in 0..2 {
    tab.click("Files")
    tab.drop_files(css(".drop-zone"), ["new.csv"])
  }

  expect tab.is_visible("Nothing was added. Line 2: Waybill WB-9 is already in the book.")
  tab.click("Close")
  expect figures(tab, "stock-delivery-20") == "16 | 7.40% | Kade | II | ORG"
  expect bag_totals(tab).starts_with("1,245 bags")
}

test "a backup brings back an emptied book, but one that's a bag out is refused" {
  tab = open_office()
  tab.click("Make 3 swaps")
  tab.click("Files")
  tab.click("Download a backup")
  backup = tab.downloads()[0].text()
  tab.add_file("good.json", "application/json", backup.bytes)
  tab.add_file("bad.json", "application/json", backup.replace(`"bags":12,`, `"bags":13,`).bytes)
  tab.click("Start an empty book")
  tab.click("Replace")
  expect bag_totals(tab) == "0 bags: 0 in shipments, 0 waiting, 0 in stock"
  tab.click("Files")
  tab.type(css(".backup input"), "bad.json")
  expect tab.is_visible("That file isn't a backup from this page, or it's damaged.")
  tab.type(css(".backup input"), "good.json")
  tab.click("Replace")
  expect figures(tab, "shipment-1") == "400 | 7.17% | Western North | I | FT | RA"
}

test "a backup that was edited into something that no form would take is refused, with the reason" {
  tab = open_office()
  tab.click("Files")
  tab.click("Download a backup")
  backup = tab.downloads()[0].text()
  edits = [
    ("WB-48223", "WB-48210", "D-02 has the same waybill as D-01."),
    (`["moisture",8.6]`, `["moisture",900]`, "D-05 has a reading of 900.0% for moisture."),
    ("GH-3174", "", "D-03 has no number on its Fairtrade certificate."),
  ]
  for at, (was, edited, reason) in edits {
    tab.add_file("{at}.json", "application/json", backup.replace(was, edited).bytes)
    tab.type(css(".backup input"), "{at}.json")
    expect tab.is_visible("That backup wasn't restored. {reason}")
    expect not tab.is_visible("Replace") and tab.stored(:unsent, "book") is none
  }
}

test "a spreadsheet is taken only by itself, and only in UTF-8" {
  tab = open_office()
  for target in ["Files", "Start an empty book", "Replace", "Files"] { tab.click(target) }
  (start, end) =
    ("waybill;society;district;received;bags;net_kg\nWB-1;Caf", ";Tepa;2027-01-03;80;5000")
  for name in ["one.csv", "two.csv"] { tab.add_file(name, "text/csv", "{start}é{end}".bytes) }
  tab.add_file("windows.csv", "text/csv", concat([start.bytes, [0xe9], end.bytes]))
  tab.drop_files(css(".drop-zone"), ["one.csv", "two.csv"])
  expect tab.texts(css(".problem")) == ["Add one file at a time."]
  tab.drop_files(css(".drop-zone"), ["windows.csv"])
  expect tab.texts(css(".problem"))
    == ["Nothing was added. Save the sheet as “CSV UTF-8”, and try again."]
  tab.drop_files(css(".drop-zone"), ["one.csv"])
  expect tab.texts(line("stock-delivery-1")) == ["D-01 Café"]
  expect bag_totals(tab) == "80 bags: 0 in shipments, 0 waiting, 80 in stock"
}
