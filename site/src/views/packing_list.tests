import json
import test_tabs { css }
import ../rules/fixtures { at_sea, at_the_quay, in_containers, loaded, order, sound, two_lots }
import ../rules/stowage { Stowage }
import ../steps { line, lot_lines, open_book, open_office, open_own_book }

with test_tabs

test "the packing list traces every bag, including those of a split delivery" {
  tab = open_own_book()
  tab.click(line("shipment-3"))
  tab.click("Make 1 swap")
  tab.click("Packing list")
  expect tab.is_visible("Ghana cocoa beans · Provisional 1 Mar 2027")
  expect tab.texts(css(".parties dd")) == ["Elbe Grinders", "EG-5540", "Hamburg", "27 Mar 2027"]
  expect tab.texts(css(".traced tbody td"))
      .filter(it => it != "")
      .chunks(8)
      .map(row => row.join("|"))
    == [
      "Lot 4|D-09 WB-48314|Mmoa Tepa|1–88|88|5,497.0 kg|7.3%|RA GH-5396 to 27 Sep 2027",
      "Lot 4|D-10 WB-48327|Nkosuo Offinso|16–72|57|3,594.2 kg|8.0%|RA GH-5433 to 27 Sep 2027",
      "Lot 4|D-11 WB-48340|Biakoye Goaso|1–80|80|5,008.5 kg|7.5%|none",
      "Lot 4|D-17 WB-48418|Adwuma Pa Tepa|1–15|15|935.6 kg|6.7%|none",
    ]
  expect tab.is_visible("Total: 240 bags · 15,035.3 kg")
  expect tab.texts(css(".quality dd"))
    == ["7.50%", "8.00%", "100.75 per 100 g", "2.70%", "5.30%", "2.00%"]
  expect tab.count(css(".draft, .stamp")) == 0
  tab.click("Download CSV")
  expect tab.downloads()[0].text().lines()[4]
    == "Lot 4,D-17,WB-48418,Adwuma Pa,Tepa,1–15,15,935.6,6.7,,,"
}

test "a list for a spoiled shipment prints as a draft, and isn't called certified" {
  tab = open_own_book()
  tab.click("Packing list")
  tab.click("Download CSV")
  expect tab.downloads()[0].name == "DRAFT-packing-list-S-1.csv"
  tab.set_printing(true)
  tab.resize(720, 1000)  // A sheet is too narrow for two panes.
  expect not tab.is_visible("Print") and not tab.is_visible(line("lot-1"))
  expect tab.has_text(
    css(".draft"),
    "met: Average moisture, Highest moisture, Mouldy beans, Fairtrade.",
  )
  expect tab.texts(css(".running-head")) == ["Packing list S-1 · Provisional · DRAFT"]
  expect tab.texts(css(".valid"))[2] == "none"
  expect tab.texts(css(".claimed"))
    == ["True of every bag: Western North region, Grade II or better."]
  tab.set_printing(false)
  tab.resize(1440, 1400)
  tab.click("Close")
  tab.click("Make 3 swaps")
  tab.click("Packing list")
  expect tab.is_visible("Print") and not tab.is_visible(css(".running-head"))
  expect tab.has_text(css(".claimed"), "region, Grade I, Fairtrade certified, Rainforest")
}

test "a long packing list leaves out no row" {
  tab = open_office()
  tab.store(:unsent, "book", json.encode(loaded(order(6000), List.filled(120, sound(50)))))
  expect tab.is_visible("Each sack stands for up to 10 bags.")
  tab.click("Packing list")
  expect tab.count(css(".traced tbody tr")) == 120
  expect tab.is_visible("Total: 6,000 bags · 375,000.0 kg")
}

test "a provisional list that's open gives way to the one that another tab issues" {
  tab = open_book(at_the_quay())
  tab.click("Packing list")
  tab.store(:unsent, "book", json.encode(at_sea()))
  expect tab.is_visible("Ghana cocoa beans · Issued 8 Jan 2027")
  expect tab.texts(css(".parties dd"))
    == ["Amstel", "C-1", "Amsterdam", "5 Jan 2027", "Volta Star", "BL-77", "1"]
}

test "the Lots table is between the rows and the total, even with no container entered" {
  tab = open_book(two_lots())
  tab.click("Packing list")
  expect lot_lines(tab) == ["Lot 1|—|—|200|12,503.3 kg", "Lot 2|—|—|100|6,246.7 kg"]
  paper = tab.texts(css(".paper")).join("")
  expect paper.contains("none Lots Lot Container Seal Bags Net weight Lot 1")
  expect paper.contains("6,246.7 kg Total: 300 bags · 18,750.0 kg")
  tab.click("Close")
  tab.click(line("shipment-2"))
  tab.click("Packing list")
  expect tab.has_text(css(".lots"), "No lot has any bags.")
}

test "a long Lots table leaves out no line" {
  var book = loaded(order(30), [sound(30)])
  for _ in 0..29 { book.move_bags(1, 1, :lot(1), :lot(book.add_lot(1))) }
  tab = open_book(book)
  tab.click("Packing list")
  expect lot_lines(tab) == List.filled_by(30, at => "Lot {at + 1}|—|—|1|62.5 kg")
}

test "even very long numbers fit A4 and a phone" {
  var book = in_containers()
  book.stow(1, Stowage { container: "MSKU1234565/".repeat(9), seal: "0123456789".repeat(8) })
  (tab, is_printed) = (open_book(book), each(true, false))
  width = if is_printed { 718 } else { 390 }
  tab.click(line("lot-1"))
  tab.resize(width, 800)
  expect not tab.overflows_horizontally(css(".details"))
  tab.click("Back to the outline")
  tab.click(line("shipment-1"))
  tab.click("Packing list")
  tab.set_printing(is_printed)
  for column in 2..=5 {
    cell = tab.bounding_box(css(".lots tr:first-child td:nth-child({column})"))
    expect cell.x + cell.width <= F64(width)
  }

  expect not tab.overflows_horizontally(css(".lots table"))
}
