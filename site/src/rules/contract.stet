// What a buyer has asked for.
import time { Date }
import ./delivery { BagCount, Figure, Measure, Scheme }

// How the readings of several deliveries become one figure.
pub type Method = average | worst

// Each of these is an upper limit. A lower bean count means larger beans.
pub table Limit | label: Str         | measure: Measure | method: Method {
  moisture      | "Average moisture" | :moisture        | :average
  wettest       | "Highest moisture" | :moisture        | :worst
  bean_count    | "Bean count"       | :bean_count      | :average
  mouldy        | "Mouldy beans"     | :mouldy          | :worst
  slaty         | "Slaty beans"      | :slaty           | :worst
  other_defects | "Other defects"    | :other_defects   | :worst
}

// With no districts, cocoa from anywhere will do. Each of the schemes is required.
pub data Contract {
  bags: BagCount,
  limits: Map<Limit, Figure> = Map(),
  districts: List<Text> = [],
  schemes: List<Scheme> = [],
}

pub data Shipment {
  buyer: Text,
  reference: Text,
  destination: Text,
  ships_on: Date,
  contract: Contract,
}
