// A delivery as it's typed, before anything in it has been checked.
import ./audit { is_possible, is_sound_delivery }
import ./delivery { Certificate, Delivery, Figure, Measure, Readings, Scheme, is_reading }
import ./districts
import ./typed { Mistake }

pub data CertificateEntry {
  scheme: Scheme = :fairtrade,
  number: Text = "",
  valid_from: Text = "",
  valid_until: Text = "",
}

// `readings` is in the order of `Measure.all`.
pub data DeliveryEntry {
  waybill: Text = "",
  society: Text = "",
  district: Text = "",
  received: Text,
  bags: Text = "",
  weight: Text = "",
  readings: List<Text> = List.filled(Measure.all.size, ""),
  certificates: List<CertificateEntry> = [],
}

pub fn DeliveryEntry.from(given: Delivery) -> DeliveryEntry {
  DeliveryEntry {
    waybill: given.waybill,
    society: given.society,
    district: given.district,
    received: "{given.received}",
    bags: "{given.bags}",
    weight: "{given.weight}",
    readings: Measure.all.map(measure => given.readings.get(measure)?.text() else ""),
    certificates: given.certificates.map(held => CertificateEntry {
      scheme: held.scheme,
      number: held.number,
      valid_from: "{held.valid_from}",
      valid_until: "{held.valid_until}",
    }),
  }
}

spec fn gives_reading(text: Str, measure: Measure) -> Bool {
  not text.is_blank()
    and typed.figure(text, measure.label, measure.most) returns found
    and found is some(figure)
    and is_reading(measure, figure)
}

// Fails with the first mistake.
pub fn DeliveryEntry.parse(self) -> Delivery {
  claim if succeeds { is_sound_delivery(result) }

  // A blank is never taken for a reading, nor a reading for a blank.
  claim if succeeds {
    every measure: Measure {
      result.readings.has(measure) == gives_reading(@readings[Int(measure)], measure)
    }
  }

  waybill = typed.required(@waybill, "Waybill")
  society = typed.required(@society, "Society")
  district = typed.required(districts.respell(@district), "District")
  received = typed.date(@received, "Received")
  bags = typed.bags(@bags)
  weight = typed.weight(@weight, bags)
  readings = parse_readings(@readings)
  certificates = @certificates.map(entry => entry.parse())
  Delivery { waybill, society, district, received, bags, weight, readings, certificates }
}

fn parse_readings(texts: [Text]) -> Readings {
  require texts.size == Measure.all.size
  claim if succeeds {
    every measure, figure in result.taken { is_possible(measure, figure) }
  }

  claim if succeeds {
    every measure: Measure {
      result.has(measure) == gives_reading(texts[Int(measure)], measure)
    }
  }

  var readings = Map<Measure, Figure>()
  for at, measure in Measure.all {
    invariant every other: Measure {
      (readings.get(other) is some(figure) and is_reading(other, figure))
        == (Int(other) < at and gives_reading(texts[Int(other)], other))
    }

    if typed.figure(texts[at], measure.label, measure.most) is some(figure) {
      readings[measure] = figure
    }
  }

  Readings(readings)
}

fn CertificateEntry.parse(self) -> Certificate {
  name = "The {@scheme.label} certificate"
  number = typed.required(@number, "{name}'s number")
  valid_from = typed.date(@valid_from, "{name}'s start")
  valid_until = typed.date(@valid_until, "{name}'s end")
  if valid_until < valid_from { fail Mistake { message: "{name} ends before it starts." } }
  Certificate { scheme: @scheme, number, valid_from, valid_until }
}
