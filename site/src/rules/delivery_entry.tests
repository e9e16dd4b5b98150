import ./fixtures { Recipe, sound }

test "a delivery that's opened and saved again is unchanged" (recipe: Recipe) {
  expect DeliveryEntry.from(recipe.delivery()).parse() == recipe.delivery()
}

test "a district that's only spaces is blank" {
  entry = DeliveryEntry {
    ..DeliveryEntry.from(sound(1)),
    district: each("", " \u{a0}", "\u{200b}"),
  }

  expect entry.parse() fails Mistake { message: "District can't be blank." }
}

test "a pasted district is the one that it looks like" {
  district = each("Sefwi\u{a0}Wiawso", "Sefwi Wiawso\u{200e}")
  entry = DeliveryEntry { ..DeliveryEntry.from(sound(1)), district }
  expect entry.parse().district == "Sefwi Wiawso"
}
