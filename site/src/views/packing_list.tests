import json
import test_tabs { css }
import ../rules/fixtures { at_sea, at_the_quay, loaded, order, sound }
import ../steps { line, open_book, open_office, open_own_book }

with test_tabs

test "the packing list traces every bag, including those of a split delivery" {
  tab = open_own_book()
  tab.click(line("shipment-3"))
  tab.click("Make 1 swap")
  tab.click("Packing list")
  expect tab.is_visible("Ghana cocoa beans · Provisional 1 Mar 2027")
  expect tab.texts(css(".parties dd")) == ["Elbe Grinders", "EG-5540", "Hamburg", "27 Mar 2027"]
  expect tab.texts(css(".packing tbody td"))
      .filter(it => it != "")
      .chunks(8)
      .map(row => row.join("|"))
    == [
      "Lot 4|D-09 WB-48314|Mmoa Tepa|1–88|88|5,497.0 kg|7.3%|RA GH-5396 to 27 Sep 2027",
      "Lot 4|D-10 WB-48327|Nkosuo Offinso|16–72|57|3,594.2 kg|8.0%|RA GH-5433 to 27 Sep 2027",
      "Lot 4|D-11 WB-48340|Biakoye Goaso|1–80|80|5,008.5 kg|7.5%|none",
      "Lot 4|D-17 WB-48418|Adwuma Pa Tepa|1–15|15|935.6 kg|6.7%|none",
    ]
  expect tab.is_visible("Total: 240 bags · 15,035.3 kg")
  expect tab.texts(css(".quality dd"))
    == ["7.50%", "8.00%", "100.75 per 100 g", "2.70%", "5.30%", "2.00%"]
  expect tab.count(css(".draft, .stamp")) == 0
  tab.click("Download CSV")
  expect tab.downloads()[0].text().lines()[4]
    == "Lot 4,D-17,WB-48418,Adwuma Pa,Tepa,1–15,15,935.6,6.7,"
}

test "a list for a spoiled shipment prints as a draft, and isn't called certified" {
  tab = open_own_book()
  tab.click("Packing list")
  tab.click("Download CSV")
  expect tab.downloads()[0].name == "DRAFT-packing-list-S-1.csv"
  tab.set_printing(true)
  tab.resize(720, 1000)  // A sheet is too narrow for two panes.
  expect not tab.is_visible("Print") and not tab.is_visible(line("lot-1"))
  expect tab.has_text(
    css(".draft"),
    "met: Average moisture, Highest moisture, Mouldy beans, Fairtrade.",
  )
  expect tab.texts(css(".valid"))[2] == "none"
  expect tab.texts(css(".claimed"))
    == ["True of every bag: Western North region, Grade II or better."]
  tab.set_printing(false)
  tab.resize(1440, 1400)
  tab.click("Close")
  tab.click("Make 3 swaps")
  tab.click("Packing list")
  expect tab.is_visible("Print")
  expect tab.has_text(css(".claimed"), "region, Grade I, Fairtrade certified, Rainforest")
}

test "a long packing list leaves out no row" {
  tab = open_office()
  tab.store(:unsent, "book", json.encode(loaded(order(6000), List.filled(120, sound(50)))))
  expect tab.is_visible("Each sack stands for up to 10 bags.")
  tab.click("Packing list")
  expect tab.count(css(".packing tbody tr")) == 120
  expect tab.is_visible("Total: 6,000 bags · 375,000.0 kg")
}

test "a provisional list that's open gives way to the one that another tab issues" {
  tab = open_book(at_the_quay())
  tab.click("Packing list")
  tab.store(:unsent, "book", json.encode(at_sea()))
  expect tab.is_visible("Ghana cocoa beans · Issued 8 Jan 2027")
  expect tab.texts(css(".parties dd"))
    == ["Amstel", "C-1", "Amsterdam", "5 Jan 2027", "Volta Star", "BL-77", "1"]
}
