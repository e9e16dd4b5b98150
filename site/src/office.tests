import test_tabs { BrowserTab, css }
import ./steps { bag_totals, open_office, says_sample }

with test_tabs

const one_delivery =
  "waybill,society,district,received,bags,net_kg\nWB-9,Ebenezer,Kade,2027-02-27,10,625"

fn import_delivery(tab: BrowserTab) {
  tab.add_file("new.csv", "text/csv", one_delivery.bytes)
  tab.drop_files(css(".drop-zone"), ["new.csv"])
}

test "the sample keeps its notice through a change, a reload and a backup" {
  tab = open_office()
  tab.click("Make 3 swaps")
  tab.reload()
  expect says_sample(tab)
  tab.click("Files")
  tab.click("Download a backup")
  tab.add_file("sample.json", "application/json", tab.downloads()[0].text().bytes)
  tab.click("Start an empty book")
  tab.click("Replace")
  expect not says_sample(tab)
  tab.click("Files")
  tab.type(css(".backup input"), "sample.json")
  tab.click("Replace")
  expect says_sample(tab)
}

test "the sample's packing list says so, in print and in its file" {
  tab = open_office()
  tab.click("Make 3 swaps")
  tab.reload()
  tab.click("Packing list")
  tab.click("Download CSV")
  expect tab.downloads()[0].text().lines()[0].contains("Sample")
  expect tab.downloads()[0].name == "Sample-packing-list-S-1.csv"
  tab.set_printing(true)
  expect tab.has_text(css(".paper"), "Sample")
}

test "an import into the sample asks first, and goes into an empty book" {
  tab = open_office()
  tab.click("Files")
  import_delivery(tab)
  expect bag_totals(tab).starts_with("1,229 bags")
  tab.click("Keep the sample")
  expect bag_totals(tab).starts_with("1,229 bags") and tab.stored(:unsent, "book") is none
  import_delivery(tab)
  tab.click("Start my own book")
  expect bag_totals(tab) == "10 bags: 0 in shipments, 0 waiting, 10 in stock"
  expect tab.texts(css(".top .title")) == ["Lots without a shipment", "Unassigned stock"]
  expect not says_sample(tab)
}
