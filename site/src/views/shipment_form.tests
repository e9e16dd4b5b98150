import test_tabs { BrowserTab, css, role }
import ../rules/fixtures { from_district, loaded, order, truckload }
import ../steps { bag_totals, begin_shipment, figures, line, open_book, open_office, open_own_book }

with test_tabs

test "a new shipment has just the terms that were entered, and passes none while it's empty" {
  tab = open_own_book()
  begin_shipment(tab, bags: "100")
  tab.type("Slaty beans (%)", "")
  tab.type("Mouldy beans (%)", "low")
  tab.click(role(:checkbox, "Organic"))
  tab.paste(css("#districts"), "tepa, TEPA, new town,")
  tab.press("tab")
  tab.click("Save")
  expect tab.has_text(css(".problem"), "Mouldy beans must be a number")
  tab.type("Mouldy beans (%)", "2.5")
  tab.click("Save")
  expect tab.texts(css(".terms :is(b, .wanted)")).chunks(2).map(row => row.join(" ")) == [
    "Bags 100",
    "Average moisture ≤ 7.5%",
    "Highest moisture ≤ 8.0%",
    "Bean count ≤ 100.0 per 100 g",
    "Mouldy beans ≤ 2.5%",
    "Other defects ≤ 3.0%",
    "District Tepa, New Town",
    "Organic Valid on 2 Apr 2027",
    "Received By 2 Apr 2027",
  ]
  expect tab.texts(css(".terms .badge")) == ["Fail"] + List<Text>.filled(8, "Unknown")
}

test "a shipment that's delayed past a certificate's last day is no longer certified" {
  tab = open_office()
  tab.click(line("shipment-2"))
  for (date, marks) in [("2027-09-27", " | ORG"), ("2027-09-28", "")] {
    tab.click("Edit contract")
    tab.type("Shipping date", date)
    tab.click("Save")
    expect figures(tab, "shipment-2") == "160 | 7.04% | Suhum | I{marks}"
  }

  expect tab.texts(css(".spoiler h4 button")) == ["D-07 Yayra", "D-08 Gye Nyame"]
}

test "saving a contract untouched changes nothing" {
  tab = open_office()
  tab.click("Edit contract")
  tab.click("Save")
  expect tab.count(css("dialog")) == 0 and tab.is_disabled("Undo")
}

test "a deleted shipment's lots wait for another" {
  tab = open_office()
  tab.click("Delete shipment")
  tab.click("Delete")
  expect bag_totals(tab) == "1,229 bags: 400 in shipments, 500 waiting, 329 in stock"
}

test "a form doesn't put back a shipping date that another tab has changed" {
  (first, second) = (open_office(), open_office())
  for tab in [first, second] { tab.click("Edit contract") }
  second.type("Shipping date", "2027-12-01")
  second.click("Save")
  first.click("Save")
  expect first.has_text(css(".problem"), "Another tab has changed this")
  expect second.has_text(css(".details hgroup"), "on 1 Dec 2027")
}

fn open_agona() -> BrowserTab {
  open_book(loaded(order(80), [from_district(truckload(), "Agona")]))
}

fn enter_districts(tab: BrowserTab) {
  tab.click("Edit contract")
  tab.click(css("#districts"))
}

// Presses Enter, saves if the form is still open, and reads the contract's districts.
fn allowed_after_enter(tab: BrowserTab) -> Text {
  tab.press("enter")
  if tab.count(css("dialog")) > 0 { tab.click("Save") }
  terms = tab.texts(css(".terms :is(b, .wanted)"))
  if terms.find("District") is some(at) { terms[at + 1] } else { "any" }
}

test "Enter adds no district that wasn't chosen" {
  tab = open_agona()
  enter_districts(tab)
  expect allowed_after_enter(tab) == "any"
  enter_districts(tab)
  tab.type(css("#districts"), "Offinso,")
  expect allowed_after_enter(tab) == "Offinso"
  expect tab.texts(css(".details header .badge")) == ["Breaks contract"]
}

// What a clerk can do in the field that leaves nothing typed there, and the district it chooses.
table Gesture     | chooses: Str {
  name_and_comma  | "Offinso"
  start_and_enter | "Kade"
  paste           | "New Town"
  arrows          | "Agona"
  mouse           | "Akim Oda"
  type_and_erase  | ""
  space           | ""
  hover           | ""
  arrow_and_leave | ""
}

fn make(tab: BrowserTab, gesture: Gesture) {
  field = css("#districts")
  match gesture {
    :name_and_comma => tab.type(field, "Offinso,")
    :start_and_enter => {
      tab.type(field, "Kad")
      tab.press("enter")
    }
    :paste => tab.paste(field, "New Town;")
    :arrows => {
      for key in ["down", "down", "up"] { tab.press(key) }
      expect tab.texts(css("[role=option][aria-selected=true]")) == ["Agona"]
      tab.press("enter")
    }
    :mouse => tab.click(role(:option, "Akim Oda"))
    :type_and_erase => {
      tab.type(field, "T")
      for key in ["down", "backspace"] { tab.press(key) }
    }
    :space => tab.type(field, " ")
    :hover => tab.hover(role(:option, "Agona Swedru"))
    :arrow_and_leave => {
      for key in ["down", "tab"] { tab.press(key) }
      tab.click(field)
    }
  }
}

test "whatever comes before Enter, a contract allows just the districts that were chosen" {
  set_time_limit(120s)
  (tab, first) = (open_agona(), each(Gesture.name_and_comma, :arrows, :type_and_erase))
  for second in Gesture.all.filter(it => it != first) {
    enter_districts(tab)
    make(tab, first)
    tab.focus(role(:field, "Buyer"))
    tab.click(css("#districts"))
    make(tab, second)
    chosen = [first.chooses, second.chooses].filter(it => not it.is_empty())
    expect allowed_after_enter(tab) == if chosen.is_empty() { "any" } else { chosen.join(", ") }
    if tab.is_enabled("Undo") { tab.click("Undo") }
  }
}
