import test_tabs { BrowserTab, css, role }
import ../steps { click_each, line, open_own_book }

with test_tabs

const forms: List<List<Text>> = [
  ["New delivery"],
  ["New shipment"],
  [line("lot-3-delivery-8"), "Edit"],
  ["Edit contract"],
]

fn open_form(presses: [Text]) -> BrowserTab {
  tab = open_own_book()
  click_each(tab, presses)
  tab
}

// Whether Escape asks. If it doesn't, it has to close the form.
fn escape_asks(tab: BrowserTab) -> Bool {
  if tab.count(css("dialog [aria-expanded=true]")) > 0 { tab.press("escape") }
  if tab.count(css("dialog.confirm")) == 0 { tab.press("escape") }
  asks = tab.count(css("dialog.confirm")) == 1
  expect tab.count(css("dialog.entry")) == if asks { 1 } else { 0 }
  asks
}

test "in every form, Escape asks after a change to any one field, and not before" {
  set_time_limit(180s)
  presses = each(forms)
  tab = open_form(presses)
  labels = tab.texts(css(".entry label:not(:has(select))"))
  expect labels.size >= 11 and not escape_asks(tab)
  for label in labels {
    click_each(tab, presses)
    field = role(:field, label)
    if tab.count(field) == 0 {
      tab.click(role(:checkbox, label))
    } else {
      tab.type(field, if tab.attribute(field, "type") == "date" { "2027-06-09" } else { "9" })
    }

    expect (label, escape_asks(tab)) == (label, true)
    tab.click("Discard")
  }
}

test "Escape doesn't ask about a change that was taken back" {
  tab = open_form(["Edit contract"])
  tab.type("Buyer", "Maison Noir")
  tab.type("Buyer", "Amstel Cacao")
  expect not escape_asks(tab)
}

test "however often Escape is pressed, what was typed stays" {
  tab = open_form(["New shipment"])
  tab.type("Buyer", "Maison Noir")

  // The second one answers the question, and the third asks it again.
  for _ in 0..7 { tab.press("escape") }
  tab.click("Keep editing")
  expect tab.value("Buyer") == "Maison Noir" and tab.count(css("dialog.confirm")) == 0
}
