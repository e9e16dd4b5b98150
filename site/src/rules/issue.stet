// A packing list as it was issued, which is the record of what was sent.
import time { Date }
import ./claims { Claim }
import ./contract { Shipment }
import ./parcel { Parcel }
import ./stowage { StowageByLot }

// `bill` is the number of the bill of lading.
pub data Voyage { vessel: Text, bill: Text }

pub data Cancellation { day: Date, reason: Text }

// It has its own copy of all that it prints, so nothing that happens to the book can change that.
// `id` is the shipment's, whose shipping date here is the day it left. `stowage` is none on a list
// that was issued before lots had containers, which has to go on printing as it did then.
pub data Issue {
  id: Int,
  number: Int,
  issued_on: Date,
  voyage: Voyage,
  shipment: Shipment,
  cargo: List<Parcel>,
  claims: List<Claim>,
  stowage: StowageByLot?,
  cancelled: Cancellation?,
}

pub fn Issue.stands(self) -> Bool { @cancelled is none }
