import ./fixtures { certified, day, sound }

test "a certificate is valid from its first day to its last, and only for its own scheme" {
  given = certified(sound(10), :organic, from: "2027-02-01", until: "2027-02-28")
  days = ["2027-01-31", "2027-02-01", "2027-02-28", "2027-03-01", "9999-12-31"]
  expect days.map(it => given.certificate_on(:organic, day(it)) is not none)
    == [false, true, true, false, false]
  expect given.certificate_on(:fairtrade, day("2027-02-10")) is none
}

test "a renewal is found, but doesn't cover the gap before it" {
  first = certified(sound(10), :organic, until: "2027-01-31")
  renewed = certified(first, :organic, from: "2027-03-01")
  expect renewed.certificate_on(:organic, day("2027-02-14")) is none
  expect renewed.certificate_on(:organic, day("2027-03-14"))?.number == "C-2027-03-01"
}

test "a certificate with no number is never valid, and doesn't hide one that is" {
  var given = certified(sound(10), :organic)
  given.certificates[0].number = each("", " ", "\u{200b}", "\u{200e}")
  expect given.certificate_on(:organic, day("2027-03-14")) is none
  renewed = certified(given, :organic, from: "2027-03-01")
  expect renewed.certificate_on(:organic, day("2027-03-14"))?.number == "C-2027-03-01"
}
