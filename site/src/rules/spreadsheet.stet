// Takes deliveries from a spreadsheet, by the same checks as the form.
import csv
import ./audit { is_sound }
import ./book { Book, has_same_groups, is_untouched }
import ./delivery { Measure, Scheme }
import ./delivery_entry { CertificateEntry, DeliveryEntry }
import ./sailing_specs { keeps_what_has_sailed }
import ./typed { Mistake }
import ./words

const required: List<Text> = ["waybill", "society", "district", "received", "bags", "net_kg"]

fn columns() -> List<Text> {
  readings = Measure.all.map(measure => "{measure.name}")
  required + readings + Scheme.all.flat_map(scheme => certificate_columns(scheme))
}

fn certificate_columns(scheme: Scheme) -> List<Text> {
  ["{scheme.name}_number", "{scheme.name}_from", "{scheme.name}_until"]
}

pub fn template() -> Text { "{columns().join(",")}\r\n" }

// Adds every row or none of them, and returns how many there were.
pub fn receive_all(edit book: Book, text: Str) -> Int {
  claim if fails { identical(book, old book) }
  claim if is_sound(old book) { is_sound(book) }
  claim if (old book).is_sample { fails }
  claim identical(book.issues, (old book).issues) and keeps_what_has_sailed(old book, book)

  // Nothing that was in the book changes, and it gains as many deliveries as the clerk is told.
  claim has_same_groups(old book, book)
  claim every id, _ in (old book).holdings { is_untouched(old book, book, id) }
  claim if succeeds { book.holdings.size == (old book).holdings.size + result }

  var trial = copy book
  count = receive_rows(edit trial, text) catch csv.ParseError(error) {
    fail Mistake { message: "That isn't a CSV file that can be read: {error}." }
  }

  if count == 0 {
    fail Mistake { message: "That file has no deliveries in it." }
  }

  book = trial
  count
}

fn receive_rows(edit book: Book, text: Str) -> Int {
  var sheet = csv.named_reader(text, csv.guess_separator(text)), count = 0
  sheet.rename_columns(name => name.trim().lower_ascii())
  check_columns(sheet.names)
  while sheet.next() {
    invariant if is_sound(old book) { is_sound(book) }
    invariant book.holdings.size == (old book).holdings.size + count

    if sheet.row.all(it => it.is_blank()) { continue }
    if words.problem_with(() => _ = book.receive(entry_at(sheet).parse())) is some(problem) {
      fail Mistake { message: "Line {sheet.line}: {problem}" }
    }

    count += 1
  }

  count
}

// A misspelled heading would otherwise drop a whole column of readings without a word.
fn check_columns(names: [Text]) {
  if required.first_where(name => not names.has(name)) is some(absent) {
    fail Mistake { message: "The file needs a column called “{absent}”." }
  }

  if names.first_where(name => not (name.is_empty() or columns().has(name))) is some(unknown) {
    fail Mistake { message: "The template has no column called “{unknown}”." }
  }
}

fn entry_at(sheet: csv.Reader) -> DeliveryEntry {
  for at, name in sheet.names {
    if name.is_empty() and not sheet.row[at].is_blank() {
      fail Mistake { message: "“{sheet.row[at]}” is in a column that has no heading." }
    }
  }

  DeliveryEntry {
    waybill: cell(sheet, "waybill"),
    society: cell(sheet, "society"),
    district: cell(sheet, "district"),
    received: cell(sheet, "received"),
    bags: cell(sheet, "bags"),
    weight: cell(sheet, "net_kg"),
    readings: Measure.all.map(measure => cell(sheet, measure.name)),
    certificates: Scheme.all.filter_map(scheme => certificate_at(sheet, scheme)),
  }
}

fn certificate_at(sheet: csv.Reader, scheme: Scheme) -> CertificateEntry? {
  cells = certificate_columns(scheme).map(name => cell(sheet, name))
  if cells.all(it => it.is_blank()) { return none }
  CertificateEntry { scheme, number: cells[0], valid_from: cells[1], valid_until: cells[2] }
}

fn cell(sheet: csv.Reader, name: Str) -> Text { sheet.get(name) else "" }
