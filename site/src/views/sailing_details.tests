import test_tabs { BrowserTab, css }
import ../rules/fixtures { at_sea }
import ../steps { correct, edit_delivery, figures, open_book, read_list, sailed_rows }

with test_tabs

// S-1's flag in the table, and then what its own page says.
fn notes_on_sailing(tab: BrowserTab) -> List<Text> {
  flag = sailed_rows(tab)[0].cut_last('|').1 else panic("a row has several cells")
  var notes: List<Text> = [flag]
  tab.click("S-1 Amstel")
  notes.append(tab.texts(css(".flag li")))
  notes.append(tab.texts(css(".corrections td")).chunks(4).map(row => row.join("|")))
  notes
}

test "a correction reaches the stock, and is shown beside the issued list but never on it" {
  set_time_limit(180s)
  tab = open_book(at_sea())
  issued = read_list(tab, "Issue 1 of S-1")
  correct(tab, 2, "Moisture (%)", "7.6")
  expect figures(tab, "stock-delivery-2") == "50 | 7.60% | Tepa | I"
  expect tab.count(css(".flag")) == 0
  expect notes_on_sailing(tab) == ["", "D-02|Moisture|7.4%|7.6%"]
  expect read_list(tab, "Issue 1 of S-1") == issued

  correct(tab, 2, "Moisture (%)", "8.2")
  expect tab.has_text(css(".flag"), "Warn the buyer of S-1 Amstel.")
  expect notes_on_sailing(tab) == [
    "Warn the buyer Average moisture",
    "Average moisture would be 7.60%. The contract's term is: ≤ 7.5%.",
    "D-02|Moisture|7.4%|8.2%",
  ]
  expect read_list(tab, "Issue 1 of S-1") == issued

  correct(tab, 2, "Moisture (%)", "7.4")
  expect notes_on_sailing(tab) == [""]

  edit_delivery(tab, 1)
  tab.click("Remove certificate 1")
  tab.click("Save")
  expect notes_on_sailing(tab) == [
    "Warn the buyer Fairtrade, Fairtrade certified",
    "Fairtrade would be 100 of 200 bags. The contract's term is: Valid on 5 Jan 2027.",
    "“Fairtrade certified” is on the list, but isn't true of every bag.",
    "D-01|Fairtrade certificate|C-2026-01-01, 1 Jan 2026 to 5 Jan 2027|none",
  ]
  expect read_list(tab, "Issue 1 of S-1") == issued
}
