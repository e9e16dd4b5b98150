import ./fixtures { certified, day, sound }

test "a certificate that's missing is told from one that starts late" {
  ships_on = day("2027-02-01")
  late = certified(sound(1), :organic, from: "2027-02-02")
  expect explain(:uncertified(:fairtrade), late, ships_on) == "It has no Fairtrade certificate."
  expect explain(:uncertified(:organic), late, ships_on)
    == "Its Organic certificate starts on 2 Feb 2027, after the shipping date."
}
