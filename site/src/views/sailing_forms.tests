import clock { FakeClock }
import json
import test_tabs { BrowserTab, css, role, wait }
import ../rules/fixtures { at_sea, at_the_quay, call_back, sail_on, two_lots }
import ../steps {
  bag_totals, correct, download_backup, eighth_of_january, line, lot_lines, open_book, open_office,
  open_saved, read_list, restore, sail, sailed_rows, start_empty_book, stow,
}

with Clock = FakeClock { ms: eighth_of_january }
with test_tabs

fn cancel_sailing(tab: BrowserTab, reason: Str) {
  if tab.count(css("dialog.entry")) == 0 {
    tab.click(role(:tab, "Sailed"))
    tab.click("S-1 Amstel")
    tab.click("Cancel sailing")
  }

  tab.type("Reason", reason)
  tab.click("Cancel the sailing")
}

fn empty_and_restore(tab: BrowserTab) {
  backup = download_backup(tab)
  start_empty_book(tab)
  expect sailed_rows(tab) == []
  restore(tab, backup)
}

test "a sailing issues a list, which is the same on a later day and after a backup" {
  set_time_limit(120s)
  tab = open_book(at_the_quay())
  sail(tab, "2027-01-05")
  tab.click("Packing list")
  expect tab.is_visible("Ghana cocoa beans · Issued 8 Jan 2027")
  expect tab.texts(css(".parties dd"))
    == ["Amstel", "C-1", "Amsterdam", "5 Jan 2027", "Volta Star", "BL-77", "1"]
  expect tab.is_visible("Total: 200 bags · 12,500.0 kg")
  expect tab.texts(css(".quality dd"))[0] == "7.20%"
  expect tab.has_text(css(".claimed"), "Fairtrade certified")
  expect tab.count(css(".draft, .stamp")) == 0
  tab.click("Close")
  issued = read_list(tab, "Issue 1 of S-1")
  tab.click(role(:tab, "Outline"))
  expect tab.count(line("shipment-1")) == 0
  expect bag_totals(tab) == "250 bags: 200 sailed, 0 in shipments, 0 waiting, 50 in stock"
  wait(25h)
  tab.reload()
  expect read_list(tab, "Issue 1 of S-1") == issued
  empty_and_restore(tab)
  expect read_list(tab, "Issue 1 of S-1") == issued
}

test "a sailing that's refused says why, and changes nothing" {
  set_time_limit(120s)
  tab = open_book(at_the_quay())
  unmet = "On that day, these terms of the contract aren't met:"
  for (day, vessel, bill, problem) in [
    ("2027-01-06", "Volta Star", "BL-77", "{unmet} Fairtrade."),
    ("2026-11-30", "Volta Star", "BL-77", "{unmet} Received."),
    ("2027-01-09", "Volta Star", "BL-77", "The day it left can't be after today."),
    ("2027-01-05", " ", "BL-77", "Vessel can't be blank."),
    ("2027-01-05", "Volta Star", "\u{200b}", "Bill of lading number can't be blank."),
    ("", "Volta Star", "BL-77", "The day it left needs a date, such as 2027-03-01."),
  ] {
    sail(tab, day, vessel: vessel, bill: bill)
    expect tab.texts(css(".problem")) == [problem]
    expect tab.stored(:unsent, "book") == json.encode(at_the_quay())
  }

  // Another tab takes a bag out, and this one hasn't heard of that.
  var short = at_the_quay()
  short.move_bags(2, 1, :lot(1), :stock)
  tab.store(:unsent, "book", json.encode(short), is_heard: false)
  sail(tab, "2027-01-05")
  expect tab.texts(css(".problem")) == ["{unmet} Bags."]
  tab.click("Cancel")
  expect tab.has_text(css(".details header"), "To Amsterdam on 4 Jan 2027")
  expect sailed_rows(tab) == [] and tab.is_disabled("Undo")
}

test "a cancelled shipment is judged afresh, and sails again as the next issue" {
  set_time_limit(120s)
  tab = open_book(at_sea())
  correct(tab, 2, "Moisture (%)", "8.2")
  tab.reload()
  cancel_sailing(tab, " ")
  expect tab.texts(css(".problem")) == ["Reason can't be blank."]
  cancel_sailing(tab, "Wrong readings")
  expect tab.has_text(css(".details header"), "To Amsterdam on 5 Jan 2027")
  expect tab.texts(css(".details header .badge")) == ["Breaks contract"]
  tab.click(line("lot-1-delivery-2"))
  expect tab.texts(css(".whereabouts small")) == ["Numbered 1–100", "Numbered 101–150"]
  correct(tab, 2, "Moisture (%)", "7.6")
  tab.click(line("shipment-1"))
  sail(tab, "2027-01-05")
  tab.click("Back to Sailed")
  expect sailed_rows(tab).map(row => row.split_text("|").list()[5..].join("|"))
    == ["Issue 2|", "Issue 1|Cancelled Wrong readings"]
  (first, second) = (read_list(tab, "Issue 1 of S-1"), read_list(tab, "Issue 2 of S-1"))
  expect first.paper.contains("7.20%") and second.paper.contains("7.30%")
  for text in [first.paper, first.file] {
    expect text.contains("Cancelled on 8 Jan 2027: Wrong readings")
  }

  expect not second.paper.contains("Cancelled") and not second.file.contains("Cancelled")
  tab.click(role(:tab, "Outline"))
  expect bag_totals(tab) == "250 bags: 200 sailed, 0 in shipments, 0 waiting, 50 in stock"
}

test "a cancelled list outlasts its shipment and its delivery, and goes into a backup" {
  set_time_limit(120s)
  tab = open_book(at_sea())
  cancel_sailing(tab, "Wrong readings")
  tab.click("Delete shipment")
  tab.click("Delete")
  tab.click(line("lot-1-delivery-1"))
  tab.click("Delete delivery")
  tab.click("Delete")
  expect bag_totals(tab) == "150 bags: 0 in shipments, 100 waiting, 50 in stock"
  empty_and_restore(tab)
  tab.type(css("input[type=search]"), "WB-1")
  tab.click("Issue 1 of S-1")
  expect tab.texts(css(".traced tbody td:nth-child(2)")) == ["D-01 WB-1", "D-02 WB-2"]
}

test "an older book opens with nothing sailed, and its mistake has to be corrected first" {
  saved = json.encode(at_the_quay()).replace(`,"issues":[]`, "").replace("6250.0", "62500")
  tab = open_saved(saved)
  expect not saved.contains("issues") and sailed_rows(tab) == []
  tab.click(role(:tab, "Outline"))
  expect tab.texts(css(".details header .badge")) == ["Meets contract"]
  sail(tab, "2027-01-05")
  expect tab.has_text(css(".problem"), "D-01 has bags that don't average from 50 to 75 kg.")
  tab.click("Cancel")
  correct(tab, 1, "Net weight (kg)", "6250.0")
  tab.click(line("shipment-1"))
  sail(tab, "2027-01-05")
  expect tab.stored(:unsent, "book") == json.encode(at_sea())
}

test "a sample's shipment can sail, and Undo takes back a sailing or a cancellation" {
  set_time_limit(120s)
  tab = open_office()
  tab.click(line("shipment-2"))
  sail(tab, "2027-01-08")
  tab.press("ctrl+z")
  expect tab.has_text(css(".sailed"), "Nothing has sailed yet.")
  tab.click("Redo")
  tab.click("Cancel sailing")
  cancel_sailing(tab, "Wrong vessel")
  tab.click("Undo")
  expect bag_totals(tab) == "1,229 bags: 160 sailed, 640 in shipments, 100 waiting, 329 in stock"
  list = read_list(tab, "Issue 1 of S-2")
  for text in [list.paper, list.file] {
    expect text.contains("Sample") and not text.contains("Cancelled")
  }

  tab.click("Undo")
  expect sailed_rows(tab) == []
  tab.click(role(:tab, "Outline"))
  expect tab.has_text(css(".details header"), "To Kobe on 27 Jan 2027")
  tab.click("Packing list")
  expect tab.is_visible("Ghana cocoa beans · Provisional 8 Jan 2027")
}

test "of two tabs that sail or cancel the same shipment, only the first does" {
  set_time_limit(120s)
  (first, second) = (open_book(at_the_quay()), open_office())
  first.click("Mark as sailed")
  sail(second, "2027-01-05")
  sail(first, "2027-01-04", vessel: "Densu")
  expect first.has_text(css(".problem"), "S-1 has sailed")
  first.click("Cancel")
  cancel_sailing(first, "")
  second.click("Cancel sailing")
  cancel_sailing(second, "Wrong readings")
  sail(second, "2027-01-05")
  cancel_sailing(first, "Late")
  expect first.has_text(css(".problem"), "Another tab has changed this")
  var expected = at_sea()
  call_back(edit expected)
  _ = sail_on(edit expected, "2027-01-05")
  expect first.stored(:unsent, "book") == json.encode(expected)
}

test "Escape asks before it drops what's typed for a sailing or a cancellation" {
  (field, text) = each(
    ("Vessel", "Densu"),
    ("Bill of lading number", "BL-1"),
    ("Day it left", "2027-01-05"),
    ("Reason", "Late"),
  )
  tab = open_book(if field == "Reason" { at_sea() } else { at_the_quay() })
  if field == "Reason" { cancel_sailing(tab, "") } else { tab.click("Mark as sailed") }
  tab.type(role(:field, field), text)
  tab.press("escape")
  expect tab.count(css("dialog.confirm")) == 1
}

// The lines of S-1's Lots table, and then the headings and rows of its file.
fn lots_and_rows(tab: BrowserTab) -> List<Text> {
  tab.click("Packing list")
  tab.click("Download CSV")
  lines = lot_lines(tab)
  tab.click("Close")
  lines + tab.downloads().reversed()[0].text().lines()[..5].map(row => "{row}")
}

test "containers and seals last through a reload and a backup, and go on the issued list" {
  set_time_limit(120s)
  tab = open_book(two_lots())
  stow(tab, 1, " MSKU1234565 ", "004821")
  stow(tab, 2, "TGHU7654320", "")
  tab.click(line("shipment-1"))
  expect tab.texts(css(".details header .badge")) == ["Meets contract"]
  entered = lots_and_rows(tab)
  expect entered[..2]
    == ["Lot 1|MSKU1234565|004821|200|12,503.3 kg", "Lot 2|TGHU7654320|—|100|6,246.7 kg"]
  tab.reload()
  expect lots_and_rows(tab) == entered
  empty_and_restore(tab)
  tab.click(role(:tab, "Outline"))
  expect lots_and_rows(tab) == entered
  sail(tab, "2027-01-08")
  expect lots_and_rows(tab) == entered
  tab.click("Cancel sailing")
  cancel_sailing(tab, "Wrong seal")
  cancelled = read_list(tab, "Issue 1 of S-1")
  tab.click(role(:tab, "Outline"))
  stow(tab, 1, "MSKU1234565", "004822")
  expect cancelled.paper.contains("004821") and read_list(tab, "Issue 1 of S-1") == cancelled
}

// The head of the list that's open, and the name of its file.
fn head_and_file_name(tab: BrowserTab) -> (Text, Text) {
  tab.click("Download CSV")
  tab.set_printing(true)
  head = tab.texts(css(".running-head")).join("")
  tab.set_printing(false)
  tab.click("Close")
  (head, tab.downloads().reversed()[0].name)
}

test "the sample's list has both of its marks, as a draft and once it's cancelled" {
  set_time_limit(120s)
  tab = open_office()
  tab.click("Packing list")
  expect head_and_file_name(tab)
    == ("Packing list S-1 · Provisional · Sample · DRAFT", "Sample-DRAFT-packing-list-S-1.csv")
  tab.click("Make 3 swaps")
  sail(tab, "2027-01-08")
  tab.click("Cancel sailing")
  cancel_sailing(tab, "Wrong vessel")
  tab.click(role(:tab, "Sailed"))
  tab.click("Issue 1 of S-1")
  expect head_and_file_name(tab)
    == (
      "Packing list S-1 · Issue 1 · Sample · Cancelled",
      "Sample-CANCELLED-packing-list-S-1-issue-1.csv",
    )
}
