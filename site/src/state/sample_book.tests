// The sample stays marked as such, and the clerk's own cocoa never joins it.
import test_tabs { css }
import ../steps {
  bag_totals, begin_shipment, click_each, download_backup, import_deliveries, open_office,
  open_own_book, restore, says_sample, start_empty_book,
}

with test_tabs

test "the sample keeps its notice through a change, a reload and a backup" {
  tab = open_office()
  tab.click("Make 3 swaps")
  tab.reload()
  expect says_sample(tab)
  backup = download_backup(tab)
  start_empty_book(tab)
  expect not says_sample(tab)
  restore(tab, backup)
  expect says_sample(tab)
}

test "the sample's packing list says so, in print and in its file" {
  tab = open_office()
  tab.click("Make 3 swaps")
  tab.reload()
  tab.click("Packing list")
  tab.click("Download CSV")
  expect tab.downloads()[0].text().lines()[0].contains("Sample")
  expect tab.downloads()[0].name == "Sample-packing-list-S-1.csv"
  tab.set_printing(true)
  expect tab.has_text(css(".paper"), "Sample")
}

test "an import into the sample asks first, and goes into an empty book" {
  tab = open_office()
  import_deliveries(tab, 1)
  expect bag_totals(tab).starts_with("1,229 bags")
  tab.click("Keep the sample")
  expect bag_totals(tab).starts_with("1,229 bags") and tab.stored(:unsent, "book") is none
  import_deliveries(tab, 1)
  tab.click("Start my own book")
  expect bag_totals(tab) == "80 bags: 0 in shipments, 0 waiting, 80 in stock"
  expect tab.texts(css(".top .title")) == ["Lots without a shipment", "Unassigned stock"]
  expect not says_sample(tab)
}

test "a new delivery or shipment asks to leave the sample, and goes on in an empty book" {
  (button, field) = each(("New delivery", "Waybill"), ("New shipment", "Buyer"))
  tab = open_office()
  tab.click(button)
  tab.click("Keep the sample")
  expect tab.count(css("dialog")) == 0 and tab.stored(:unsent, "book") is none
  tab.click(button)
  tab.click("Start my own book")
  expect tab.is_focused(field) and not says_sample(tab)
  expect bag_totals(tab) == "0 bags: 0 in shipments, 0 waiting, 0 in stock"
  tab.click("Cancel")
  tab.click("Undo")
  expect says_sample(tab) and bag_totals(tab).starts_with("1,229 bags")
}

test "the sample keeps its notice when it's edited, or parts of it are deleted" {
  tab = open_office()
  tab.click("Edit contract")
  tab.type("Buyer", "Maison Noir")
  tab.click("Save")
  tab.click("D-03, 48 bags in Lot 1")
  tab.click("Edit")
  tab.type("Society", "Ebenezer")
  tab.click("Save")
  for button in ["Delete delivery", "Delete shipment"] {
    tab.click(button)
    tab.click("Delete")
  }

  expect says_sample(tab)
  expect bag_totals(tab) == "1,181 bags: 400 in shipments, 452 waiting, 329 in stock"
}

test "leaving the sample doesn't empty a book that another tab has started meanwhile" {
  (first, second) = (open_office(), open_office())
  first.click("New shipment")
  import_deliveries(second, 1)
  second.click("Start my own book")
  first.click("Start my own book")
  expect bag_totals(first) == "80 bags: 0 in shipments, 0 waiting, 80 in stock"
}

test "a form that's open when another tab loads the sample isn't saved into that" {
  (first, second) = (open_own_book(), open_office())
  expect not says_sample(first)
  begin_shipment(first, bags: "100")
  click_each(second, ["Files", "Load the sample", "Replace"])
  first.click("Save")
  expect first.has_text(css(".problem"), "The book is now the sample")
  expect second.count(css(".line .badge")) == 3
}
