const heading = "Waybill,society,district,received,bags,net_kg"
const row = "WB-1,Adom,Tepa,2027-01-04,2,125"

// What a clerk is told of this file, which is nothing if it's taken.
fn mistake_in(text: Str) -> Text {
  var book = Book()
  _ = receive_all(edit book, text) catch mistake {
    expect book == Book()
    return mistake.message
  }

  ""
}

test "a file with a mistake adds nothing, and says where the mistake is" {
  expect mistake_in("{heading}\n{row}\n,,,,,\n") == ""
  expect mistake_in("{heading}\n{row}\n{row}") == "Line 3: Waybill WB-1 is already in the book."
  expect mistake_in("{heading},moldy\n{row},9") == "The template has no column called “moldy”."
  expect mistake_in("{heading},organic_number\n{row},GH-1")
    .starts_with("Line 2: The Organic certificate's start")
  expect mistake_in("society\nAdom") == "The file needs a column called “waybill”."
  expect mistake_in(template()) == "That file has no deliveries in it."
}

test "the empty columns that a spreadsheet leaves at the right are passed over" {
  expect mistake_in("{heading},,\n{row},,") == ""
}

test "an unnamed column changes nothing, unless it has something that would be lost" (
  extras: List<(u8, Bool)>,
) {
  var names = heading.split(',').list(), cells = row.split(',').list()
  for (pick, is_filled) in extras {
    at = Int(pick) % (names.size + 1)
    names.insert(at, "")
    cells.insert(at, if is_filled { "7.5" } else { "" })
  }

  text = "{names.join(",")}\n{cells.join(",")}"
  if extras.any(it => it.1) {
    expect mistake_in(text) == "Line 2: “7.5” is in a column that has no heading."
  } else {
    var padded = Book(), plain = Book()
    expect receive_all(edit padded, text) == receive_all(edit plain, "{heading}\n{row}")
    expect padded == plain
  }
}

test "any text is either taken or explained" (text: Text) {
  _ = mistake_in(text)
  _ = mistake_in("{heading},moisture\n{row},{text}")
}
