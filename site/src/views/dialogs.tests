import test_tabs { css }
import ../rules/fixtures { shipments_of }
import ../steps { line, open_book, open_office }

with test_tabs

test "a dialog gives way when another tab deletes its shipment or its delivery" {
  set_time_limit(120s)
  (subject, opener, deleter) = each(
    ("shipment-1", "Edit contract", "Delete shipment"),
    ("shipment-1", "Packing list", "Delete shipment"),
    ("shipment-1", "Mark as sailed", "Delete shipment"),
    ("lot-1-delivery-1", "Edit", "Delete delivery"),
    ("lot-1-delivery-1", "Move or split", "Delete delivery"),
  )
  (first, second) = (open_book(shipments_of([1])), open_office())
  for tab in [first, second] { tab.click(line(subject)) }
  first.click(opener)
  second.click(deleter)
  second.click("Delete")
  expect first.texts(css("dialog"))
    == ["That's no longer in the book. It may have been changed in another tab. Close"]
}
