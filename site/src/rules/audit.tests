import ./delivery { BagCount, Tenths }
import ./delivery_entry { DeliveryEntry }
import ./fixtures { certified, complaint_about, day, limited, loaded, order, sound }
import ./sample { sample_book }
import ./spreadsheet { receive_all }
import ./words

// The complaint about a backup of two deliveries and a shipment, once each `was` is edited.
fn flaw_after(was: Str, edited: Str) -> Text {
  shipment = limited(order(25), :wettest, 8.0)
  saved = json.encode(loaded(shipment, [certified(sound(25), :organic)], [sound(5)]))
  expect saved.contains(was)
  complaint_about(saved.replace(was, edited))
}

test flaw_after {
  "WB-2", "WB-1"             => "D-02 has the same waybill as D-01."
  "WB-2", "wb-1"             => "D-02 has the same waybill as D-01."
  "WB-2", "WB-1\u{200e}"     => "D-02 has the same waybill as D-01."
  "WB-2", "WB-1 "            => "D-02 has a space before or after its waybill."
  "WB-2", "WB-11"            => ""
  "WB-2", ""                 => "D-02 has no waybill."
  "Nkabom", " "              => "D-01 has no society."
  "Tepa", ""                 => "D-01 has no district."
  ",7.0]", ",900]"           => "D-01 has a reading of 900.0% for moisture."
  ",7.0]", ",100]"           => ""
  ",7.0]", ",-1]"            => "unreadable"
  ",1.0]", ",100.1]"         => "D-01 has a reading of 100.1% for mouldy beans."
  ",95.0]", ",1000]"         => ""
  "C-2027-01-01", ""         => "D-01 has no number on its Organic certificate."
  "C-2027-01-01", "\u{200e}" => "D-01 has no number on its Organic certificate."
  "2027-12-31", "2026-12-31" => "D-01 has an end before the start on its Organic certificate."
  "2027-12-31", "2027-01-01" => ""
  "1562.5", "24.9"           => "D-01 has bags that don't average from 50 to 75 kg."
  "Amstel", ""               => "S-1 has no buyer."
  "C-1", ""                  => "S-1 has no contract number."
  "Amsterdam", ""            => "S-1 has no destination."
  ",8.0]", ",100.1]"         => "S-1 has a limit of 100.1% on highest moisture."
  "[2,", "[1,"               => "unreadable"
}

test "the sample and an empty book are restored as they were" {
  book = each(Book(), sample_book(day("2027-03-01")))
  expect read_backup(json.encode(book)) == book
}

// The delivery that each way into the book makes of this text for one reading.
fn entered_with(measure: Measure, text: Str) -> List<Delivery> {
  var entry = DeliveryEntry.from(sound(2))
  entry.readings = Measure.all.map(other => if other == measure { "{text}" } else { "" })
  var imported = Book()
  heading = "waybill,society,district,received,bags,net_kg,{measure.name}"
  _ = receive_all(edit imported, "{heading}\nWB-1,Nkabom,Tepa,2027-01-04,2,125,{text}")

  bare = DeliveryEntry { ..entry, readings: List.filled(Measure.all.size, "") }.parse()
  written = if text.is_empty() { "" } else { "[\"{measure.name}\",{text}]" }
  saved = json.encode(loaded(order(2), [bare])).replace(`"readings":[]`, "\"readings\":[{written}]")
  books = [imported, read_backup(saved), json.decode<Book>(saved)]
  books.map(book => book.holdings.values()[0].delivery) + [entry.parse()]
}

test "by every way in, a moisture or bean count of 0 is a blank, and any other figure is kept" {
  (measure, text) = (each(Measure.all), each("0", "0.0", "0.1", "7"))
  for given in entered_with(measure, text) {
    if measure is (:moisture | :bean_count) and text is ("0" | "0.0") {
      expect given == entered_with(measure, "")[0]
    } else {
      expect given.readings.get(measure)?.units == Tenths.read(text)?.units
    }
  }
}

test "80 bags may weigh 4,000.0 or 6,000.0 kg, but not a tenth beyond, or ten times as much" {
  expect complaints_of_weight(80, each(4000.0, 6000.0)) == ["", "", ""]
  expect complaints_of_weight(80, each(3999.9, 6000.1, 50120.0, 50.1))[2]
    == "That backup wasn't restored. D-01 has bags that don't average from 50 to 75 kg."
}

// What the form, a CSV file and a backup each say of this weight, which is nothing if it's taken.
fn complaints_of_weight(bags: BagCount, weight: Tenths) -> List<Text> {
  entry = DeliveryEntry { ..DeliveryEntry.from(sound(bags)), weight: "{weight}" }
  sheet = "waybill,society,district,received,bags,net_kg\n"
    + "WB-8,Adom,Tepa,2027-01-04,2,125\nWB-9,Adom,Tepa,2027-01-04,{bags},{weight}"
  saved = json.encode(loaded(order(1), [], [sound(bags)]))
    .replace("\"weight\":{sound(bags).weight}", "\"weight\":{weight}")
  var book = Book(), said = List<Text>.filled(3, "")
  _ = entry.parse() catch mistake { said[0] = mistake.message }
  _ = receive_all(edit book, sheet) catch mistake { said[1] = mistake.message }
  _ = read_backup(saved) catch reason { said[2] = words.bad_backup(reason) }
  expect book.holdings.size == if said[1].is_empty() { 2 } else { 0 }
  said
}

test "every way in takes just the weights of 50 to 75 kg a bag, and gives that range" (
  bags: BagCount,
  drawn: i32,
) {
  (least, most) = (bags * 500, bags * 750)
  for tenths in [least - 1, least, most, most + 1, 0, bags * 6, bags * 6265, Int(drawn)] {
    for said in complaints_of_weight(bags, Tenths.units(tenths)) {
      expect if least <= tenths <= most { said == "" } else { said.contains("from 50 to 75 kg") }
    }
  }
}
