import ./fixtures { certified, day, sound }

test "a certificate that's missing is told from one that starts late" {
  ships_on = day("2027-02-01")
  late = certified(sound(1), :organic, from: "2027-02-02")
  expect explain(:uncertified(:fairtrade), late, ships_on) == "It has no Fairtrade certificate."
  expect explain(:uncertified(:organic), late, ships_on)
    == "Its Organic certificate starts on 2 Feb 2027, after the shipping date."
}

test "a certificate with no number isn't said to be out of date" {
  var given = certified(sound(1), :organic)
  given.certificates[0].number = ""
  expect explain(:uncertified(:organic), given, day("2027-02-01"))
    == "Its Organic certificate has no number."
}
