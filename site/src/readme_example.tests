// The example in README.md, step by step. Change the two together.
import clock { FakeClock }
import test_tabs { css, role }
import ./steps { bag_totals, eighth_of_january, import_sheet, open_office, sail }

// This is 8 January 2027, or ten years later.
with Clock = FakeClock { ms: eighth_of_january + each(0, 3653) * 24h.ms() }
with test_tabs

const deliveries = """
  waybill,society,district,received,bags,net_kg,moisture,bean_count,mouldy,slaty,other_defects,fairtrade_number,fairtrade_from,fairtrade_until
  WB-1,Nkabom,Tepa,2026-12-01,80,5000,7.1,95,1,1,1,GH-101,2026-01-01,2027-06-30
  WB-2,Adom,Tepa,2026-12-02,80,5010,7.3,97,1,2,1,GH-102,2026-01-01,2026-12-31
  WB-3,Ahoto,Tepa,2026-12-03,100,6250,7.0,96,2,1,1,GH-103,2026-01-01,2027-06-30
  """

test "the example runs as shown, now and after all of its certificates have lapsed" {
  set_time_limit(120s)
  tab = open_office()
  import_sheet(tab, deliveries)
  expect tab.is_visible("Start an empty book?")
  tab.click("Start my own book")
  expect tab.is_visible("Added 3 deliveries to stock.")
  expect bag_totals(tab) == "260 bags: 0 in shipments, 0 waiting, 260 in stock"

  tab.click("New shipment")
  for (field, text) in [
    ("Buyer", "Amstel Cacao"), ("Contract number", "AC-1"), ("Destination", "Amsterdam"),
    ("Shipping date", "2026-12-20"), ("Bags ordered", "160"),
  ] {
    tab.type(field, text)
  }

  tab.click(role(:checkbox, "Fairtrade"))
  tab.click("Save")
  expect tab.texts(css(".filling :is(strong, p)"))
    == ["This shipment is 160 bags short.", "Stock can supply 160 bags, from D-01, D-02."]

  tab.click("Add them as a lot")
  expect tab.is_visible("Made Lot 1 from 160 bags.")
  expect tab.texts(css(".details header :is(h2, .badge)")) == ["S-1 Amstel Cacao", "Meets contract"]

  tab.click("Edit contract")
  tab.type("Shipping date", "2027-01-04")
  tab.click("Save")
  expect tab.texts(css(".details header .badge")) == ["Breaks contract"]
  expect tab.is_visible("What spoils the contract")
  expect tab.texts(css(".spoiler :is(h4 button, .faults li)"))
    == ["D-02 Adom", "Its Fairtrade certificate ends on 31 Dec 2026, before the shipping date."]
  expect tab.texts(css(".plan :is(strong, li)"))
    == ["1 swap with stock would meet the contract.", "80 bags of D-02 for D-03"]

  tab.click("Make 1 swap")
  expect tab.is_visible("Swapped 80 bags with stock.")
  expect tab.texts(css(".details header .badge")) == ["Meets contract"]

  sail(tab, "2027-01-04", vessel: "Volta Star", bill: "BL-77")
  expect tab.is_visible("S-1 has sailed, and its packing list is issued.")

  tab.click("Packing list")
  expect tab.texts(css(".traced tbody td:is(:nth-child(2), :nth-child(4))"))
    == ["D-01 WB-1", "1–80", "D-03 WB-3", "1–80"]
  expect tab.texts(css(".total, .claimed")) == [
    "Total: 160 bags · 10,000.0 kg",
    "True of every bag: Tepa district, Ashanti region, Grade I, Fairtrade certified.",
  ]
  tab.click("Download CSV")
  expect tab.downloads()[0].name == "packing-list-S-1-issue-1.csv"
}
