import unicode
import ./book { Book, Refusal }
import ./fixtures { Digit, Recipe, certified, sound }

test "a delivery that's opened and saved again is unchanged, if its weight is allowed" (
  recipe: Recipe,
) {
  given = recipe.delivery()
  if given.weight.units <= given.bags * 750 {
    expect DeliveryEntry.from(given).parse() == given
  } else {
    expect DeliveryEntry.from(given).parse() fails Mistake { .. }
  }
}

test "a district that's only spaces is blank" {
  entry = DeliveryEntry {
    ..DeliveryEntry.from(sound(1)),
    district: each("", " \u{a0}", "\u{200b}"),
  }

  expect entry.parse() fails Mistake { message: "District can't be blank." }
}

test "a pasted district is the one that it looks like" {
  district = each("Sefwi\u{a0}Wiawso", "Sefwi Wiawso\u{200e}")
  entry = DeliveryEntry { ..DeliveryEntry.from(sound(1)), district }
  expect entry.parse().district == "Sefwi Wiawso"
}

const unseen: List<Text> = [
  "",
  "\u{ad}",
  "\u{61c}",
  "\u{200b}",
  "\u{200e}",
  "\u{202a}",
  "\u{2060}",
  "\u{2069}",
  "\u{fe0f}",
  "\u{feff}",
]

const gaps: List<Text> = [" ", "  ", "\t", "\u{a0}", "\u{202f}"]

// Text that a clerk would read as the same, whatever the picks.
fn disguised(text: Str, picks: [Digit]) -> Text {
  var pasted = "", at = 0
  for letter in " {text} ".chars {
    pick = picks.get(at) else 0
    if letter == ' ' {
      pasted.add(gaps[pick % gaps.size])
    } else {
      pasted.push_char(if pick % 2 == 0 { letter } else { unicode.upper_char(letter) })
    }

    pasted.add(unseen[pick])
    at += 1
  }

  pasted
}

test "an entry means what it looks like, however it was pasted" (picks: List<Digit>) {
  first = certified(sound(1, "Wbɛ 10"), :organic)
  var book = Book(), entry = DeliveryEntry.from(first)
  _ = book.receive(first)
  entry.district = disguised("Sefwi Wiawso", picks)
  expect entry.parse().district == "Sefwi Wiawso"
  entry.waybill = disguised("Wbɛ 10", picks)
  expect book.receive(entry.parse()) fails Refusal.waybill_taken(_)
  for other in ["Wbɛ 1", "Wbe 10", "Wbɛ 1 0"] {
    entry.waybill = disguised(other, picks)
    expect book.receive(entry.parse()) succeeds
  }

  entry.certificates[0].number = disguised("", picks)
  expect entry.parse() fails Mistake { message: "The Organic certificate's number can't be blank." }
}
