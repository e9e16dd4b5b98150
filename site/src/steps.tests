// Steps and questions that the page's tests share.
import json
import test_tabs { BrowserTab, css, open_blank_tab, role }
import ./rules/book { Book }
import ./rules/fixtures { day }
import ./rules/sample { sample_book }

pub fn line(id: Str, part: Str = ".title") -> Text { css("[data-line={id}] {part}") }

// A line's bags, moisture, origin and grade, and then the certificates that it keeps.
pub fn figures(tab: BrowserTab, id: Str) -> Text {
  tab.texts(line(id, ":is(.bags, .moisture, .origin, .grade, span.mark)")).join(" | ")
}

// The page in a window that has room for both panes. A test's first day is 1 March 2027.
pub fn open_office() -> BrowserTab {
  tab = open_blank_tab()
  tab.resize(1440, 1400)
  tab.visit("/")
  tab
}

// The page with this text as its saved book.
pub fn open_saved(text: Str) -> BrowserTab {
  tab = open_office()
  tab.store(:unsent, "book", text)
  tab.reload()
  tab
}

pub fn open_book(book: Book) -> BrowserTab { open_saved(json.encode(book)) }

// The sample's cocoa and contracts, as the page saved them before it marked the sample. That makes
// them the clerk's own.
pub fn open_own_book() -> BrowserTab {
  open_saved(json.encode(sample_book(day("2027-03-01"))).replace(`,"is_sample":true`, ""))
}

// Chromium lets a site store this many characters.
const storage_size = 5 * 1024 * 1024

// Fills the storage, but for the saved book and about this many characters.
pub fn leave_room(tab: BrowserTab, room: Int) {
  used = tab.stored(:unsent, "book")?.size else 0
  tab.store(:device, "ballast", "x".repeat(storage_size - used - room))
}

pub fn bag_totals(tab: BrowserTab) -> Text { tab.texts(css(".tally")).join("") }

pub fn click_each(tab: BrowserTab, targets: [Text]) {
  for target in targets { tab.click(target) }
}

// Fills in all that a new shipment needs, and leaves its form open.
pub fn begin_shipment(tab: BrowserTab, bags: Str) {
  tab.click("New shipment")
  tab.type("Buyer", "Maison Noir")
  tab.type("Contract number", "MN-1")
  tab.type("Destination", "Le Havre")
  tab.type("Shipping date", "2027-04-02")
  tab.type("Bags ordered", bags)
}

pub fn says_sample(tab: BrowserTab) -> Bool {
  tab.count(css(".notice"), showing: "This is an invented sample.") == 1
}

pub fn warns_of_unread(tab: BrowserTab) -> Bool {
  tab.count(css(".notice"), showing: "The saved book couldn't be read") == 1
}

// Goes to Sailed, and reads its table.
pub fn sailed_rows(tab: BrowserTab) -> List<Text> {
  tab.click(role(:tab, "Sailed"))
  tab.texts(css(".sailed tr:has(.link) td")).chunks(7).map(row => row.join("|"))
}

// A test's clock can start here instead, at 09:00 on 8 January 2027.
pub const eighth_of_january = 1_799_398_800_000

pub fn sail(tab: BrowserTab, day: Str, vessel: Str = "Volta Star", bill: Str = "BL-77") {
  if tab.count(css("dialog.entry")) == 0 { tab.click("Mark as sailed") }
  tab.type(role(:field, "Vessel"), vessel)
  tab.type("Bill of lading number", bill)
  tab.type("Day it left", day)
  tab.click("Issue the packing list")
}

fn open_files(tab: BrowserTab) {
  if tab.count(css("dialog")) == 0 { tab.click("Files") }
}

pub fn import_sheet(tab: BrowserTab, sheet: Str) {
  tab.add_file("new.csv", "text/csv", sheet.bytes)
  open_files(tab)
  tab.drop_files(css(".drop-zone"), ["new.csv"])
}

// Each of these has 80 bags.
pub fn import_deliveries(tab: BrowserTab, count: Int) {
  rows = List.filled_by(count, at => "N-{at},Nkabom,Tepa,2027-01-03,80,5000\n")
  import_sheet(tab, "waybill,society,district,received,bags,net_kg\n{rows.join("")}")
}

pub fn download_backup(tab: BrowserTab) -> Text {
  click_each(tab, ["Files", "Download a backup", "Close"])
  tab.downloads().reversed()[0].text()
}

pub fn start_empty_book(tab: BrowserTab) {
  click_each(tab, ["Files", "Start an empty book", "Replace"])
}

// Picks a backup to restore, and leaves the page's question or complaint open.
pub fn choose_backup(tab: BrowserTab, backup: Str) {
  tab.add_file("backup.json", "application/json", backup.bytes)
  open_files(tab)
  tab.type(css(".backup input"), "backup.json")
}

pub fn restore(tab: BrowserTab, backup: Str) {
  choose_backup(tab, backup)
  tab.click("Replace")
}

// Closes any dialog, and gives the whole book as the tab has it, and which of Undo and Redo are on.
pub fn state_of(tab: BrowserTab) -> (Text, Bool, Bool) {
  if tab.count(css("dialog")) > 0 { tab.click(css("dialog footer button:not(.primary)")) }
  (download_backup(tab), tab.is_enabled("Undo"), tab.is_enabled("Redo"))
}

pub data ReadList { paper: Text, file: Text, file_name: Text }

// Opens a list from Sailed, and reads it as it's printed and as it's downloaded.
pub fn read_list(tab: BrowserTab, issue: Str) -> ReadList {
  tab.click(role(:tab, "Sailed"))
  if tab.is_visible("Back to Sailed") { tab.click("Back to Sailed") }
  tab.click(issue)
  tab.click("Download CSV")
  tab.set_printing(true)
  paper = tab.texts(css(".paper")).join("")
  tab.set_printing(false)
  tab.click("Close")
  file = tab.downloads().reversed()[0]
  ReadList { paper, file: file.text(), file_name: file.name }
}

// Opens the form of one of the fixtures' deliveries, wherever its bags are.
pub fn edit_delivery(tab: BrowserTab, id: Int) {
  tab.click(role(:tab, "Deliveries"))
  tab.type(css("input[type=search]"), "WB-{id}")
  tab.click(css("tbody tr:first-child .name"))
  tab.click("Edit")
}

pub fn correct(tab: BrowserTab, id: Int, field: Str, text: Str) {
  edit_delivery(tab, id)
  tab.type(role(:field, field), text)
  tab.click("Save")
}

pub fn stow(tab: BrowserTab, lot: Int, container: Str, seal: Str) {
  tab.click(line("lot-{lot}"))
  tab.click("Container and seal")
  tab.type("Container number", container)
  tab.type("Seal number", seal)
  tab.click("Save")
}

// Reads the Lots table of the packing list that's open.
pub fn lot_lines(tab: BrowserTab) -> List<Text> {
  tab.texts(css(".lots tbody td")).chunks(5).map(row => row.join("|"))
}
