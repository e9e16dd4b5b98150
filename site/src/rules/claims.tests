import ./fixtures { certified, day, from_district, loaded, order, reading, sound }

fn claims_of(deliveries: [Delivery]) -> List<Claim> {
  surviving(cargo_of(loaded(order(1), deliveries), 1), day("2027-02-01"))
}

test "nothing is claimed for an empty shipment" { expect claims_of([]).is_empty() }

test "an origin widens from a district to a region, and then is lost" {
  grades: List<Claim> = [:grade(:one), :grade(:two)]
  expect claims_of([sound(5), sound(5)]) == [Claim.district("Tepa"), :region(:ashanti)] + grades
  expect claims_of([sound(5), from_district(sound(1), "Offinso")])
    == [Claim.region(:ashanti)] + grades
  expect claims_of([sound(5), from_district(sound(1), "Suhum")]) == grades
  expect claims_of([from_district(sound(1), "Elsewhere")]) == [Claim.district("Elsewhere")] + grades
}

test "the worst bag sets the grade, and a missing reading leaves none" {
  for (measure, most_for_two) in [
    (Measure.mouldy, Figure(4.0)),
    (:slaty, 8.0),
    (:other_defects, 6.0),
  ] {
    figures: List<Figure?> = [3.0, 3.1, most_for_two, most_for_two + 0.1, none]
    grades = figures.map(
      figure => claims_of([sound(900), reading(sound(1), measure, figure)])
        .count(it => it is :grade(_))
    )
    expect grades == [2, 1, 1, 0, 0]
  }
}

test "one bag whose certificate ends before the shipping date loses the claim" {
  good = certified(sound(900), :organic)
  expect claims_of([good, certified(sound(1), :organic, until: "2027-02-01")])
    .has(:certified(:organic))
  expect not claims_of([good, certified(sound(1), :organic, until: "2027-01-31")])
    .has(:certified(:organic))
}

test "certificates of different schemes don't add up to a claim" {
  mixed = claims_of([certified(sound(5), :organic), certified(sound(5), :fairtrade)])
  expect not mixed.any(it => it is :certified(_))
}
