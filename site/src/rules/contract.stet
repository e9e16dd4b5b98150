// What a buyer has asked for.
import time { Date }
import ./delivery { BagCount, Figure, Measure, Scheme }

// How the readings of several deliveries become one figure.
pub type Method = average | worst

// Each of these is an upper limit. A lower bean count means larger beans.
pub table Limit | label: Str         | measure: Measure | method: Method | usual: Figure {
  moisture      | "Average moisture" | :moisture        | :average       | 7.5
  wettest       | "Highest moisture" | :moisture        | :worst         | 8.0
  bean_count    | "Bean count"       | :bean_count      | :average       | 100.0
  mouldy        | "Mouldy beans"     | :mouldy          | :worst         | 3.0
  slaty         | "Slaty beans"      | :slaty           | :worst         | 3.0
  other_defects | "Other defects"    | :other_defects   | :worst         | 3.0
}

// With no districts, cocoa from anywhere will do. Each of the schemes is required.
pub data Contract {
  bags: BagCount,
  limits: Map<Limit, Figure> = Map(),
  districts: List<Text> = [],
  schemes: List<Scheme> = [],
}

pub data Shipment {
  buyer: Text,
  reference: Text,
  destination: Text,
  ships_on: Date,
  contract: Contract,
}

// The limits that a new contract starts with, which ask for dry Grade I cocoa.
pub fn usual_limits() -> Map<Limit, Figure> { Map.of(Limit.all, limit => (limit, limit.usual)) }
